@import "stet/look";

@palette { color: #0b7a82; gray: cool }

/* Amber is for what a cleaning removes, and crimson for what takes a change. */
:root {
  --radius: 10px;
  --clean: #f0a018;
  --clean-ink: light-dark(#855000, #f7c566);
  --change: #d1264f;
  --change-ink: light-dark(#ab1239, #ff97ae);
  --product: #0b6b72;
  --glove: #2b67bd;
}

[data-load="clean"] { --load: var(--clean); --load-ink: var(--clean-ink); --on-load: #2e1c00; }
[data-load="change"] { --load: var(--change); --load-ink: var(--change-ink); --on-load: white; }

.glove .state {
  display: block;
  width: 7.6rem;
  padding: 1px 0;
  border-radius: 1em;
  background: var(--load, var(--success-soft));
  color: var(--on-load, var(--success));
  font-size: 0.8rem;
  font-weight: 600;
  text-align: center;
}

/* A name that was saved before there was a limit could be of any length, so only that kind is cut. */
.overlong { overflow: hidden; text-overflow: ellipsis; white-space: nowrap !important; }

.hold { padding: 1px 8px; border-radius: 1em; background: var(--change); color: white; font-weight: 700; print-color-adjust: exact; }

/* The table of units fits a tablet and a sheet of paper, and only its long cells wrap. */
.units table { width: 100%; min-width: 0; }
.units :is(th, td) { min-width: 0; overflow-wrap: normal; }
.units td.wrap { min-width: 5rem; overflow-wrap: anywhere; }

.logo { width: 28px; height: 28px; }

/* On a phone, the pad needs the height of the title bar too. The nav is at the bottom, and stays. */
@media (width < 40rem) and (height < 54rem) {
  .shell:has(.observe) { --look-bars: calc(3.5rem + env(safe-area-inset-bottom)); }
  .shell:has(.observe) > header { height: 0; min-height: 0; padding: 0; border: 0; }
  .shell:has(.observe) .brand { display: none; }
}

@media print {
  .screen-only { display: none !important; }
}
