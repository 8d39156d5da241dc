.unit-bar { display: flex; align-items: center; gap: 8px; }
/* There's room for "Hold" from the start, so that nothing moves when it appears. */
.unit { flex: 1 0 8rem; display: flex; align-items: center; gap: 6px; margin: 0; white-space: nowrap; }
strong { font-size: 1.2rem; }
.field { position: relative; flex: 0 1 22rem; width: 0; }
input { width: 100%; min-width: 0; height: 44px; }
.badge { position: absolute; top: -5px; right: 4px; padding-block: 0; font-size: 0.7rem; line-height: 1.3; pointer-events: none; }
button { flex: none; min-height: 44px; touch-action: manipulation; user-select: none; }
