.unit-bar { display: flex; align-items: center; gap: 12px; }
.unit { flex: 1; display: flex; align-items: center; gap: 6px; margin: 0; white-space: nowrap; }
strong { font-size: 1.2rem; }
button { min-height: 44px; touch-action: manipulation; user-select: none; }
