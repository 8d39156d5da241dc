.concern {
  display: grid;
  grid-template: "title title" auto "story chains" auto "effect chains" 1fr / minmax(0, 2fr) minmax(0, 3fr);
  gap: 10px 28px;
  padding: 16px 18px;
  border: 1px solid var(--border);
  border-radius: 14px;
  background: var(--card);
  break-inside: avoid;
  print-color-adjust: exact;
}

.concern:has(.held) { grid-template: "title title" auto "story chains" auto "effect chains" auto "held chains" 1fr / minmax(0, 2fr) minmax(0, 3fr); }
.held { grid-area: held; font-weight: 700; }
.story { grid-area: story; }
.effect { grid-area: effect; }
.chains { grid-area: chains; display: grid; align-content: start; gap: 12px; }
.title { grid-area: title; display: flex; flex-wrap: wrap; align-items: center; gap: 10px; }
.concern > *, h3 { margin: 0; }
h3 { flex: 1; font-size: 1.1rem; }
h4 { margin: 0; padding-top: 10px; border-top: 1px solid var(--border); color: var(--muted-foreground); font-size: 0.85rem; }
.number { padding: 2px 10px; border-radius: 1em; background: var(--load); color: var(--on-load); font-weight: 700; }

.chain { display: flex; flex-wrap: wrap; row-gap: 8px; margin: 0; padding: 0; list-style: none; }
.chain li { display: flex; margin: 0; }
.node { display: grid; align-content: start; justify-items: center; gap: 3px; width: 74px; font-size: 0.8rem; line-height: 1.15; text-align: center; overflow-wrap: anywhere; }
.picture { width: 58px; height: 58px; padding: 7px; border-radius: 14px; background: #e3eef3; }
.product { font-weight: 700; }
.product .picture { background: #a5d8d8; box-shadow: 0 0 0 2.5px var(--load); }

/* The time goes above the arrow, and the word "missed" below it. */
.arrow {
  position: relative;
  display: grid;
  grid-template-rows: 1fr 1fr;
  place-items: center;
  min-width: 46px;
  height: 58px;
  padding-inline: 2px;
  color: var(--muted-foreground);
  font-size: 0.75rem;
  font-variant-numeric: tabular-nums;
}

.arrow::after {
  content: "";
  position: absolute;
  inset: calc(50% - 5px) -3px;
  background: currentColor;
  clip-path: polygon(0 4px, calc(100% - 8px) 4px, calc(100% - 8px) 0, 100% 50%, calc(100% - 8px) 100%, calc(100% - 8px) 6px, 0 6px);
}

.arrow.missed { color: var(--load-ink); font-weight: 700; }

@media (width < 66rem) {
  .concern { grid-template: "title" "story" "chains" "effect" / minmax(0, 1fr); }
  .concern:has(.held) { grid-template: "title" "story" "chains" "effect" "held" / minmax(0, 1fr); }
}

@media (width < 46rem) {
  .concern { padding: 12px; }
  .chain + .chain { padding-top: 12px; border-top: 1px dashed var(--border); }
  .node { width: 66px; font-size: 0.72rem; }
}
