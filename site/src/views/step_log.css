.log {
  flex: 1;
  min-height: 0;
  overflow: auto;
  overflow-anchor: none;
  border: 1px solid var(--border);
  border-radius: var(--radius);
  background: var(--card);
}

ol { margin: 0; padding: 0; list-style: none; }
.earlier { width: 100%; }
.empty { height: 100%; border: 0; }

.step {
  display: grid;
  grid-template-columns: minmax(2.4rem, auto) minmax(0, 1fr) auto;
  align-items: center;
  gap: 8px;
  min-height: 52px;
  margin: 0;
  padding: 4px 4px 4px 12px;
  border-bottom: 1px solid var(--border);
  line-height: 1.3;
}

.act { margin: 0; overflow-wrap: anywhere; }
.time { color: var(--muted-foreground); font-size: 0.8rem; font-variant-numeric: tabular-nums; }
