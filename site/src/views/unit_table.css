.serial { position: relative; width: clamp(10rem, 20vw, 20rem); }

.serial > * {
  display: block;
  min-height: 2rem;
  padding: 5px 8px;
  font: inherit;
  line-height: 1.25rem;
  text-align: start;
  white-space: break-spaces;
  overflow-wrap: anywhere;
}

.serial span { border: 1px solid transparent; }
textarea { position: absolute; inset: 0; width: 100%; height: 100%; overflow: hidden; resize: none; }
.card-only { display: none; }

@media screen {
  .serial span { visibility: hidden; }
}

/* Here each row is a card, with no column's heading over its number, and a label beside the field. */
@media screen and (width <= 48rem) {
  .serial { width: min(100vw - 10rem, 24rem); }
  .card-only { display: inline; }
}
