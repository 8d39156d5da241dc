.rules { display: grid; grid-template-columns: minmax(0, 1fr) 19rem; gap: 24px; }
.stage { height: 31rem; }
.roles { display: grid; grid-template-columns: 1fr; align-content: space-between; gap: 14px; margin: 0; }
.roles div { display: block; padding-inline-start: 12px; border-inline-start: 4px solid var(--input); }
.roles [data-role="change_after"] { border-color: var(--change); }
.roles [data-role="clean_after"] { border-color: var(--clean); }
.roles [data-role="product"] { border-color: var(--product); }
.roles [data-role="shared"] { border-color: var(--border); }
dt { color: inherit; font-weight: 700; }
dd { margin: 0; }
dd.muted { font-size: 0.8rem; line-height: 1.3; }

@media (width < 62rem) {
  .rules { grid-template-columns: minmax(0, 1fr); }
  .stage { height: clamp(25rem, 62vw, 31rem); }
}
