/* The pad fits the window, so that the trainer never scrolls while she watches. */
.observe {
  display: grid;
  grid-template: minmax(0, 1fr) / minmax(0, 1fr) 21rem;
  gap: 20px;
  width: 100%;
  max-width: 92rem;
  height: max(calc(100dvh - var(--look-bars)), 34rem);
  margin-inline: auto;
  padding: 12px 20px 16px;
  outline: none;
}

.pad { container-type: inline-size; display: grid; grid-template: auto minmax(0, 1fr) auto auto / minmax(0, 1fr); gap: 10px; }
/* Its height is fixed, so that a longer prompt never moves the bench under a finger. */
.bar { display: flex; align-items: center; gap: 2px; height: 2.75rem; }
.prompt { flex: 1; margin: 0; font-weight: 600; line-height: 1.15; overflow-wrap: anywhere; }
.prompt.refused { color: var(--change-ink); }

.adding {
  display: flex;
  align-items: center;
  gap: 8px;
  padding: 3px 3px 3px 12px;
  border-radius: var(--radius);
  background: var(--glove);
  color: white;
}

.adding p { flex: 1; margin: 0; line-height: 1.15; overflow-wrap: anywhere; }
.adding button { flex: none; touch-action: manipulation; }

.side { display: flex; flex-direction: column; gap: 12px; min-height: 0; }
.names { display: grid; grid-template-columns: 4fr 3fr 3fr; gap: 8px; }
.names input { width: 100%; }
.older { display: grid; justify-items: start; gap: 6px; }
.older p { margin: 0; }
.finish { min-height: 44px; }

@container (width < 37rem) {
  .prompt, .adding p { font-size: 0.8rem; }
}

@media (width < 62rem) {
  .observe { grid-template: none / minmax(0, 1fr); height: auto; padding: 4px 10px 16px; }
  .pad { height: clamp(30rem, 100dvh - var(--look-bars) - 12px, 48rem); gap: 6px; }
  .side { max-height: 42rem; }
}
