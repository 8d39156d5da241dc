<svg xmlns="http://www.w3.org/2000/svg" viewBox="0 0 96 96" fill="none" stroke="#2b3d4c" stroke-width="2.2" stroke-linecap="round" stroke-linejoin="round">
  <rect x="16" y="12" width="56" height="76" rx="5" fill="#5b6f80"/>
  <rect x="22" y="20" width="44" height="62" rx="1" fill="#ffffff" stroke="none"/>
  <rect x="33" y="7" width="22" height="14" rx="3" fill="#dbe4ea"/>
  <path d="M28 35l3 3 4-6M28 49l3 3 4-6" stroke="#1a9aa0"/>
  <path d="M41 35h18M41 49h18M29 63h30M29 73h18" stroke="#a9b8c4"/>
  <path d="M81 26l7 2-12 48-6 7-1-9z" fill="#3f7fd0"/>
</svg>
