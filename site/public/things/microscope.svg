<svg xmlns="http://www.w3.org/2000/svg" viewBox="0 0 96 96" fill="none" stroke="#2b3d4c" stroke-width="2.2" stroke-linecap="round" stroke-linejoin="round">
  <path d="M58 28q22 6 20 30t-14 24H52q16-6 15-24T52 39z" fill="#ffffff"/>
  <path d="M52 5l12 6-6 12-12-6z" fill="#5b6f80"/>
  <path d="M43 15l18 9-14 28-18-9z" fill="#ffffff"/>
  <path d="M33 45l10 5-4 8-10-5z" fill="#5b6f80"/>
  <circle cx="70" cy="48" r="7" fill="#1a9aa0"/>
  <rect x="16" y="66" width="42" height="5" rx="2" fill="#5b6f80"/>
  <path d="M36 71v9"/>
  <rect x="16" y="80" width="64" height="10" rx="4" fill="#dbe4ea"/>
</svg>
