.timeline {
  display: grid;
  grid-template-columns: minmax(0, 1fr);
  gap: 12px;
  margin: 0;
  padding: 14px 16px;
  border: 1px solid var(--border);
  border-radius: 14px;
  background: var(--card);
  font-size: 0.8rem;
  break-inside: avoid;
  print-color-adjust: exact;
}

.scroller { overflow: auto hidden; }
.chart { display: flex; width: max-content; min-width: 100%; }

/* Every lane is as tall as the tallest name, and the drawing stretches to match. */
.labels {
  position: sticky;
  left: 0;
  display: grid;
  grid-template-columns: fit-content(min(11rem, 24vw));
  grid-auto-rows: minmax(26px, 1fr);
  align-items: center;
  margin: 0;
  padding: 0 10px 0 0;
  background: var(--card);
  list-style: none;
}

.labels li { margin: 0; padding-block: 4px; line-height: 1.05; text-align: end; text-wrap: balance; overflow-wrap: anywhere; }
.labels .glove { font-weight: 700; }
svg { flex: 1; contain: size; width: 0; max-width: none; cursor: pointer; }

.current { fill: var(--selected); stroke: var(--ring); }
.lane { stroke: var(--border); }
.lane.glove { stroke: var(--glove); stroke-opacity: 0.13; stroke-width: 22; }
.span { stroke: var(--load); stroke-opacity: 0.5; stroke-width: 10; }
.touch { fill: var(--load, var(--input)); stroke: var(--load, var(--input)); stroke-width: 1.5; }
.cleared { fill: var(--card); stroke: var(--success-mark); stroke-width: 2.5; }
.cleared.changed { fill: var(--success-mark); }
.miss { fill: var(--foreground); stroke: var(--card); }
text { fill: var(--background); stroke: none; font-size: 11px; font-weight: 700; text-anchor: middle; dominant-baseline: central; }

figcaption { display: flex; flex-wrap: wrap; justify-content: center; gap: 4px 18px; color: var(--muted-foreground); }
figcaption span { display: flex; align-items: center; gap: 6px; }
.key.bar { width: 22px; height: 10px; background: var(--load); opacity: 0.6; }
.key.ring { width: 13px; height: 13px; border: 2.5px solid var(--success-mark); border-radius: 50%; }
.key.changed { background: var(--success-mark); }
.key.number { width: 18px; border-radius: 50%; background: var(--foreground); color: var(--background); font: 700 11px/18px var(--font-sans); text-align: center; }

@media print {
  svg { min-width: 0 !important; }
  .current { display: none; }
}
