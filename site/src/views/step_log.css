.log {
  flex: 1 1 auto;
  min-height: 0;
  overflow: auto;
  overflow-anchor: none;
  border: 1px solid var(--border);
  border-radius: var(--radius);
  background: var(--card);
}

ol { margin: 0; padding: 0; list-style: none; }
.earlier { width: 100%; }

.introduction { display: grid; gap: 14px; padding: 18px; }
.introduction :is(h2, p, dl, dd) { margin: 0; }
dl { display: grid; grid-template-columns: auto 1fr; align-items: center; gap: 10px; font-size: 0.85rem; line-height: 1.25; }
dt { padding: 3px 10px; border-radius: 1em; font-weight: 600; text-align: center; }
.outlined { color: var(--load-ink); box-shadow: inset 0 0 0 1.5px var(--load); }
.product { background: var(--product); color: white; }

.step {
  display: grid;
  grid-template-columns: minmax(2.8rem, auto) minmax(0, 1fr) auto;
  align-items: center;
  gap: 8px;
  min-height: 52px;
  margin: 0;
  padding: 4px 4px 4px 12px;
  border-bottom: 1px solid var(--border);
  line-height: 1.3;
}

.act { margin: 0; overflow-wrap: anywhere; }
.time { color: var(--muted-foreground); font-size: 0.8rem; font-variant-numeric: tabular-nums; }
.place { grid-column: 1 / -1; margin: 0 8px 4px 0; padding: 4px; border: 2px dashed var(--glove); border-radius: var(--radius); font-size: 0.85rem; font-weight: 600; text-align: center; }
