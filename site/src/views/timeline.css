.timeline {
  display: grid;
  grid-template-columns: minmax(0, 1fr);
  gap: 12px;
  margin: 0;
  padding: 14px 16px;
  border: 1px solid var(--border);
  border-radius: 14px;
  background: var(--card);
  font-size: 0.8rem;
  break-inside: avoid;
  print-color-adjust: exact;
}

.scroller { overflow: auto hidden; container-type: scroll-state; }
.chart { --overhang: 0px; padding-right: var(--overhang); display: grid; grid-template-columns: max-content 1fr; width: max-content; min-width: 100%; }

/* The last unit's label may reach past the last step. */
.chart.has-units { --overhang: 56px; }
.corner { position: sticky; left: 0; background: var(--card); }

.starts {
  display: grid;
  grid-template-columns: repeat(var(--halves), minmax(0, 1fr));
  grid-auto-columns: 0;
  grid-auto-flow: dense;
  row-gap: 2px;
  margin: 0;
  padding: 0;
  contain: inline-size;
  list-style: none;
}

.starts li {
  grid-column: var(--column) / span 6;
  justify-self: start;
  margin: 0;
  padding-left: 3px;
  border-left: 1px solid var(--foreground);
  font-size: 11px;
  line-height: 1.15;
  white-space: nowrap;
}

.starts b { display: block; }

/* Every lane is as tall as the tallest name, and the drawing stretches to match. */
.labels {
  position: sticky;
  left: 0;
  display: grid;
  grid-template-columns: fit-content(min(11rem, 24vw));
  grid-auto-rows: minmax(26px, 1fr);
  align-items: center;
  margin: 0;
  padding: 0 10px 0 0;
  background: var(--card);
  list-style: none;
}

.labels li { margin: 0; padding-block: 4px; line-height: 1.05; text-align: end; text-wrap: balance; overflow-wrap: anywhere; }
.labels .glove { font-weight: 700; }
.chart > svg { contain: size; width: 100%; height: 100%; max-width: none; cursor: pointer; }

.current { fill: var(--selected); stroke: var(--ring); }
.lane { stroke: var(--border); }
.lane.glove { stroke: var(--glove); stroke-opacity: 0.13; stroke-width: 22; }
.span { stroke: var(--load); stroke-opacity: 0.5; stroke-width: 10; }
.touch { fill: var(--load, var(--input)); stroke: var(--load, var(--input)); stroke-width: 1.5; }
.unit-start { stroke: var(--foreground); stroke-dasharray: 3 3; }
.cleared { fill: var(--card); stroke: var(--success-mark); stroke-width: 2.5; }
.cleared.changed { fill: var(--success-mark); }
.miss { fill: var(--foreground); stroke: var(--card); }
text { fill: var(--background); stroke: none; font-size: 11px; font-weight: 700; text-anchor: middle; dominant-baseline: central; }

.more { position: relative; grid-column: 1 / -1; display: flex; justify-content: space-between; margin: 4px calc(-1 * var(--overhang)) 0 0; color: var(--primary); font-size: 16px; }
.more span { position: sticky; inset-inline: 0; display: grid; place-items: center; width: 20px; height: 20px; }
.cover { position: absolute; z-index: 1; width: 20px; height: 20px; background: var(--card); }
.cover:last-child { right: 0; }

/* The words are only for browsers that can tell when there's more. */
.more b { position: absolute; display: none; font-size: 0.8rem; white-space: nowrap; }
.earlier b { left: 100%; }
.later b { right: 100%; }
@container scroll-state(scrollable: left) { .more .earlier b { display: block; } }
@container scroll-state(scrollable: right) { .more .later b { display: block; } }

figcaption { display: flex; flex-wrap: wrap; justify-content: center; gap: 4px 18px; color: var(--muted-foreground); }
figcaption span { display: flex; align-items: center; gap: 6px; }
.key.bar { width: 22px; height: 10px; background: var(--load); opacity: 0.6; }
.key.ring { width: 13px; height: 13px; border: 2.5px solid var(--success-mark); border-radius: 50%; }
.key.changed { background: var(--success-mark); }
.key.number { width: 18px; border-radius: 50%; background: var(--foreground); color: var(--background); font: 700 11px/18px var(--font-sans); text-align: center; }

@media print {
  .chart > svg { min-width: 0 !important; }
  .chart { width: auto; }
  .starts li { grid-column-end: span var(--halves-on-paper); }
  .current { display: none; }
}
