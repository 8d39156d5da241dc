.gloves { display: grid; grid-template-columns: 1fr auto 1fr; gap: 12px; user-select: none; }
.glove, .both { display: grid; grid-template-columns: 1fr 1fr; gap: 6px; }
button { min-height: 44px; touch-action: manipulation; }
.both button { height: auto; }
.both [aria-pressed="true"] { border-color: var(--glove); background: var(--glove); color: white; }

.pick {
  grid-column: 1 / -1;
  display: flex;
  align-items: center;
  justify-content: center;
  gap: 10px;
  padding: 6px 10px;
  border: 2px solid var(--input);
  border-radius: 14px;
  background: var(--card);
  text-align: start;
}

.pick[aria-pressed="true"] { border-color: var(--glove); background: var(--glove); color: white; }
.pick strong { display: block; font-size: 1.35rem; line-height: 1.2; }
.art { position: relative; flex: none; width: 64px; height: 64px; }

@container (width < 50rem) {
  .gloves { gap: 8px; }
  .glove > button { gap: 4px; padding-inline: 4px; }
  .both button { padding-inline: 6px; font-size: 0.8rem; line-height: 1.1; white-space: normal; }
  .glove > .pick { gap: 2px; }
  .pick .state { width: 6.6rem; font-size: 0.75rem; }
  .art { width: 48px; height: 48px; }
}

@container (width < 37rem) {
  .gloves { grid-template-columns: 1fr 1fr; }
  .glove { grid-template-columns: 6fr 7fr; }
  .glove > button:not(.pick) { font-size: 0.8rem; }
  .both { order: 1; grid-column: 1 / -1; grid-template-columns: repeat(4, 1fr); }
}
