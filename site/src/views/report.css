/* A long name with no space in it mustn't push a sentence off the screen. */
.report { overflow-wrap: anywhere; }

.summary {
  --figure-size: 2.4rem;
  display: grid;
  grid-template-columns: 1fr 22rem;
  align-items: center;
  gap: 16px 32px;
}

.summary p { margin: 0; }
.summary .headline { margin-bottom: 6px; font-size: 1.4rem; font-weight: 700; line-height: 1.25; }
.holds { font-weight: 700; }
.lot { display: flex; align-items: center; gap: 8px; white-space: nowrap; }
.lot input { width: 9rem; }
.jobs { display: grid; gap: 4px; margin: 0; padding-inline-start: 1.2em; }
textarea { width: 100%; min-height: 5.5rem; }

@media print {
  textarea::placeholder { color: transparent; }
}

@media (width < 46rem) {
  .summary { grid-template-columns: 1fr; }
}
