.replay { display: grid; grid-template-columns: minmax(0, 1fr) 18rem; gap: 16px 24px; }
.stage { height: 22rem; }
.panel { display: grid; grid-template-rows: 1fr; gap: 14px; }
.caption { min-height: 5.5rem; }
.caption p { margin: 0 0 4px; }
.act { font-size: 1.25rem; font-weight: 700; line-height: 1.2; }
.hands { display: grid; grid-template-columns: 1fr 1fr; }
.glove { display: grid; justify-items: center; gap: 4px; }
.art { position: relative; width: 84px; height: 84px; }
input { width: 100%; }
.buttons { display: grid; grid-template-columns: auto 1fr auto; gap: 8px; }
.buttons button { min-width: 44px; min-height: 44px; }

@media (width < 46rem) {
  .replay { grid-template-columns: minmax(0, 1fr); }
  .stage { height: 25rem; }
  .art { width: 52px; height: 52px; }
}
