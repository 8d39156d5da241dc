.top { display: flex; align-items: end; gap: 12px; }
.top label { flex: 1; min-width: 0; }
.top :is(input, select) { width: 100%; }
.picture { flex: none; width: 64px; height: 64px; padding: 8px; border-radius: 14px; background: #e3eef3; }
fieldset { display: grid; gap: 10px; }
small { display: block; color: var(--muted-foreground); }
