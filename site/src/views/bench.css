/* The scene fills the box that it's given, and its pictures shrink to fit. */
.scene {
  container-type: size;
  display: grid;
  grid-template-rows: auto minmax(0, 1fr);
  height: 100%;
  overflow: hidden;
  border: 1px solid #c5d5dd;
  border-radius: 16px;
  background:
    repeating-linear-gradient(90deg, transparent 0 calc(20% - 1px), #d3e3ea calc(20% - 1px) 20%),
    linear-gradient(#f1f8fb, #dcebf1 45%);
  color: #1d2f3c;
  user-select: none;
  print-color-adjust: exact;
}

.room, .bench { display: grid; min-height: 0; padding-inline: 1.5cqw; }

.room {
  grid-template: "cart bin face phone computer" 3fr "cart bin gown phone computer" 2fr / 1fr 1fr 1.5fr 1fr 1fr;
  height: min(41cqh, 32cqw);
  padding-top: 2cqh;
}

.bench {
  grid-template:
    "microscope adhesive device logbook pouch" 1fr
    "tweezers driver device parts cutters" 1fr
    "top top top top top" max(8cqh, 34px) / 1fr 1fr 1.5fr 1fr 1fr;
  gap: 1cqh 0;
  padding-top: 2cqh;
  border-top: 3px solid #93a7b4;
  background: linear-gradient(105deg, #d3dde4, #eef3f6 35%, #dfe7ec 60%, #cbd7df);
}

.at-cart { grid-area: cart; }
.at-bin { grid-area: bin; }
.at-face { grid-area: face; }
.at-gown { grid-area: gown; }
.at-phone { grid-area: phone; }
.at-computer { grid-area: computer; }
.at-microscope { grid-area: microscope; }
.at-adhesive { grid-area: adhesive; }
.at-tweezers { grid-area: tweezers; }
.at-driver { grid-area: driver; }
.at-device { grid-area: device; }
.at-parts { grid-area: parts; }
.at-pouch { grid-area: pouch; }
.at-cutters { grid-area: cutters; }
.at-logbook { grid-area: logbook; }
.at-bench_top { grid-area: top; }

.thing {
  position: relative;
  display: grid;
  grid-template: minmax(0, 19cqw) auto / minmax(0, 1fr);
  align-content: center;
  place-items: stretch center;
  gap: 2px;
  min-width: 0;
  min-height: 0;
  padding: 3px 1px;
  border-radius: 12px;
  color: inherit;
  opacity: 1;
  touch-action: manipulation;
}

.room .thing { margin-block: min(5cqh, 3cqw) 2cqh; }
.thing.absent { opacity: 0.35; filter: grayscale(1); }
.thing:enabled:active .art { scale: 0.92; }

@media (hover: hover) {
  .thing:enabled:hover { background-color: #ffffff8c; }
}

.art { position: relative; width: 100%; transition: scale 0.1s; }
img, .specks { width: 100%; height: 100%; object-fit: contain; }
.art img, .specks { position: absolute; inset: 0; }
.art img { filter: drop-shadow(0 2px 1.5px #2b3d4c38); }
[data-load] .art img { filter: drop-shadow(0 0 7px var(--load)); }
.specks { fill: var(--load); stroke: white; stroke-width: 1.2; animation: appear 0.3s; }

.name {
  z-index: 1;
  max-width: calc(100% + 8px);
  overflow: hidden;
  padding: 1px clamp(3px, 0.9cqw, 8px);
  border-radius: 1em;
  background: white;
  font-size: clamp(10px, 1.7cqw, 14px);
  font-weight: 600;
  text-overflow: ellipsis;
  white-space: nowrap;
}

[data-role="change_after"] .name { color: var(--change-ink); box-shadow: inset 0 0 0 1.5px var(--change); }
[data-role="clean_after"] .name { color: var(--clean-ink); box-shadow: inset 0 0 0 1.5px var(--clean); }
[data-role="shared"] .name { background: #e9eff3; font-weight: 400; }
[data-role="product"] .name { background: var(--product); color: white; }
.thing[data-load] .name { background: var(--load); color: var(--on-load); }

/* The face sits on the gown, and the two make one figure. */
.room .at-face, .room .at-gown { grid-template-rows: minmax(0, 1fr); margin: 0; padding: 0; }
.at-face img { z-index: 1; height: 112%; object-position: bottom; }
.at-gown img { object-position: bottom; }
.at-face .name, .at-gown .name { position: absolute; z-index: 2; }
.at-face .name { top: 0; left: calc(50% + min(7cqh, 6cqw)); }
.at-gown .name { bottom: 1.5cqh; }

/* The device lies on a mat, and the bench's front edge stands for its top. */
.thing.at-device {
  grid-template-rows: minmax(0, 28cqw) auto;
  margin: 1cqh 1cqw;
  padding: 3cqh 1cqw 2cqh;
  background: #a5d8d8;
  box-shadow: inset 0 0 0 5px #a5d8d8, inset 0 0 0 6px #ffffffb3, 0 2px 0 #77b3b5;
}

.thing.at-bench_top {
  grid-template-rows: 1fr;
  align-items: center;
  margin-inline: -1.5cqw;
  border-radius: 0;
  background: linear-gradient(#b7c6d0, #9dafbc);
}

.at-bench_top .art { position: absolute; inset: 0 auto; width: 14rem; }
.at-bench_top img, .at-bench_top .specks { display: none; }
.thing.at-bench_top[data-load] { box-shadow: inset 0 3px 14px var(--load); }

.hand {
  position: absolute;
  z-index: 2;
  top: 4%;
  display: grid;
  place-items: center;
  width: clamp(20px, 3.2cqw, 28px);
  aspect-ratio: 1;
  border: 2px solid white;
  border-radius: 50%;
  background: var(--glove);
  color: white;
  font-size: clamp(10px, 1.6cqw, 13px);
  font-weight: 700;
  line-height: 1;
  animation: appear 0.2s;
}

.hand-left { left: 12%; }
.hand-right { right: 12%; }
.at-face .hand { top: 50%; }

@keyframes appear { from { opacity: 0; scale: 1.6; } }

@media (prefers-reduced-motion: reduce) {
  .hand, .specks { animation: none; }
}
