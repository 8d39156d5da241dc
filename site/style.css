@import "stet/look";

@palette { color: #0b7a82; gray: cool }

/* Amber is for what a cleaning removes, and crimson for what takes a change. */
:root {
  --radius: 10px;
  --clean: #f0a018;
  --clean-ink: light-dark(#855000, #f7c566);
  --change: #d1264f;
  --change-ink: light-dark(#ab1239, #ff97ae);
  --product: #0b6b72;
  --glove: #2b67bd;
}

[data-load="clean"] { --load: var(--clean); --load-ink: var(--clean-ink); --on-load: #2e1c00; }
[data-load="change"] { --load: var(--change); --load-ink: var(--change-ink); --on-load: white; }

.logo { width: 28px; height: 28px; }

@media print {
  .screen-only { display: none !important; }
}
