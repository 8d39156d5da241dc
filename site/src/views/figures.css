.figures { display: grid; grid-template-columns: repeat(3, 1fr); gap: 8px; margin: 0; }
.figures div { padding: 8px 12px; border-radius: var(--radius); background: var(--secondary); }
.figures .good { background: var(--success-soft); color: var(--success); }
.figures .bad { background: var(--destructive-soft); color: var(--change-ink); }
dt { color: inherit; font-size: 0.8rem; }
dd { margin: 0; font-size: var(--figure-size, 1.6rem); font-weight: 700; line-height: 1.15; }

.verdict { font-size: 0.8rem; font-weight: 600; }
.tone-quiet { color: var(--muted-foreground); font-weight: 400; }
.tone-good { color: var(--success); }
.tone-clean { color: var(--clean-ink); }
.tone-change { color: var(--change-ink); }
.tone-miss { padding: 1px 8px; border-radius: 1em; background: var(--change); color: white; print-color-adjust: exact; }
