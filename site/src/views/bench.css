/* The scene fills the box that it's given, and its pictures shrink to leave room for the names. */
.scene {
  container-type: size;
  display: flex;
  flex-direction: column;
  height: 100%;
  overflow: hidden auto;
  border: 1px solid #c5d5dd;
  border-radius: 16px;
  background:
    repeating-linear-gradient(90deg, transparent 0 calc(20% - 1px), #d3e3ea calc(20% - 1px) 20%),
    linear-gradient(#f1f8fb, #dcebf1 45%);
  color: #1d2f3c;
  user-select: none;
  print-color-adjust: exact;
}

.room, .bench {
  --side: 1.5cqw;
  --middle: 1.5fr;
  --marker: clamp(20px, 3.2cqw, 28px);
  display: grid;
  padding-inline: var(--side);
}

/* On a phone, the names need the width more than the device does. */
@container (width < 26rem) {
  .room, .bench { --side: 0px; --middle: 1.15fr; }
}

.room {
  flex: 0 1 min(41cqh, 36cqw);
  grid-template:
    "cart bin face phone computer" 1fr
    "cart bin gown phone computer" minmax(min-content, min(14cqh, 12cqw)) / 1fr 1fr var(--middle) 1fr 1fr;
  padding-top: 1cqh;
}

.bench {
  flex: 1 1 0;
  grid-template:
    "microscope adhesive device logbook pouch" 1fr
    "tweezers driver device parts cutters" 1fr
    "top top top top top" max(8cqh, 34px) / 1fr 1fr var(--middle) 1fr 1fr;
  gap: 1cqh 0;
  padding-top: 2cqh;
  border-top: 3px solid #93a7b4;
  background: linear-gradient(105deg, #d3dde4, #eef3f6 35%, #dfe7ec 60%, #cbd7df);
}

.at-cart { grid-area: cart; }
.at-bin { grid-area: bin; }
.at-face { grid-area: face; }
.at-gown { grid-area: gown; }
.at-phone { grid-area: phone; }
.at-computer { grid-area: computer; }
.at-microscope { grid-area: microscope; }
.at-adhesive { grid-area: adhesive; }
.at-tweezers { grid-area: tweezers; }
.at-driver { grid-area: driver; }
.at-device { grid-area: device; }
.at-parts { grid-area: parts; }
.at-pouch { grid-area: pouch; }
.at-cutters { grid-area: cutters; }
.at-logbook { grid-area: logbook; }
.at-bench_top { grid-area: top; }

.thing {
  position: relative;
  display: flex;
  flex-direction: column;
  align-items: center;
  justify-content: center;
  gap: 2px;
  min-width: 0;
  min-height: auto;
  padding: 3px 1px;
  border-radius: 12px;
  color: inherit;
  opacity: 1;
  touch-action: manipulation;
}

.room .thing { justify-content: end; margin-bottom: 1cqh; }
.thing.absent { opacity: 0.35; filter: grayscale(1); }
.thing:enabled:active .art { scale: 0.92; }

@media (hover: hover) {
  .thing:enabled:hover { background-color: #ffffff8c; }
}

/* A picture is never shorter than a hand's marker, which would then cover the name. */
.art { position: relative; flex: 1 0 var(--marker); width: 100%; max-height: 19cqw; transition: scale 0.1s; }
img, .specks { width: 100%; height: 100%; object-fit: contain; }
.art img, .specks { position: absolute; inset: 0; }
.art img { filter: drop-shadow(0 2px 1.5px #2b3d4c38); }
[data-load] .art img { filter: drop-shadow(0 0 7px var(--load)); }
.specks { fill: var(--load); stroke: white; stroke-width: 1.2; animation: appear 0.3s; }

.name {
  z-index: 1;
  flex: none;
  max-width: 100%;
  padding: 0.25em clamp(2px, 1.5cqw - 3px, 8px);
  border-radius: 0.8em;
  background: white;
  font-size: clamp(10px, 1.7cqw, 14px);
  font-weight: 600;
  line-height: 1.1;
  text-align: center;
  text-wrap: balance;
  overflow-wrap: anywhere;
}

[data-role="change_after"] .name { color: var(--change-ink); box-shadow: inset 0 0 0 1.5px var(--change); }
[data-role="clean_after"] .name { color: var(--clean-ink); box-shadow: inset 0 0 0 1.5px var(--clean); }
[data-role="shared"] .name { background: #e9eff3; font-weight: 400; }
[data-role="product"] .name { background: var(--product); color: white; }
.thing[data-load] .name { background: var(--load); color: var(--on-load); }

/* The face sits on the gown, and the two make one figure. */
.room .at-face, .room .at-gown { margin: 0; padding: 0 1px; }
.room .at-face { flex-direction: column-reverse; }
.room .at-gown { display: grid; grid-template: minmax(var(--marker), 1fr) auto / minmax(0, 1fr); place-items: stretch center; gap: 0; }
.at-gown .art { grid-area: 1 / 1 / -1; }
.at-gown .name { grid-area: 2 / 1; margin-bottom: 1cqh; }
.at-face img { z-index: 1; height: 112%; object-position: bottom; }
.at-gown img { object-position: bottom; }

/* The device lies on a mat, and the bench's front edge stands for its top. */
.thing.at-device {
  margin: 1cqh 1cqw;
  padding: 3cqh 1cqw 2cqh;
  background: #a5d8d8;
  box-shadow: inset 0 0 0 5px #a5d8d8, inset 0 0 0 6px #ffffffb3, 0 2px 0 #77b3b5;
}

.at-device .art { max-height: 28cqw; }

.thing.at-bench_top {
  margin-inline: calc(-1 * var(--side));
  overflow: hidden; /* Or a marker that swells as it appears would make the scene scroll. */
  border-radius: 0;
  background: linear-gradient(#b7c6d0, #9dafbc);
}

.at-bench_top .art { position: absolute; inset: 0; }
.at-bench_top img, .at-bench_top .specks { display: none; }
.thing.at-bench_top[data-load] { box-shadow: inset 0 3px 14px var(--load); }

.hand {
  position: absolute;
  z-index: 2;
  top: 0;
  display: grid;
  place-items: center;
  width: var(--marker);
  aspect-ratio: 1;
  border: 2px solid white;
  border-radius: 50%;
  background: var(--glove);
  color: white;
  font-size: clamp(10px, 1.6cqw, 13px);
  font-weight: 700;
  line-height: 1;
  animation: appear 0.2s;
}

.hand-left { left: 12%; }
.hand-right { right: 12%; }
.at-face .hand, .at-bench_top .hand { top: calc(50% - var(--marker) / 2); }
.at-bench_top .hand-left { left: 3%; }
.at-bench_top .hand-right { right: 3%; }

@keyframes appear { from { opacity: 0; scale: 1.6; } }

@media (prefers-reduced-motion: reduce) {
  .hand, .specks { animation: none; }
}
