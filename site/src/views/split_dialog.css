h2 { overflow-wrap: anywhere; }
button { min-height: 44px; }
