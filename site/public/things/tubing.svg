<svg xmlns="http://www.w3.org/2000/svg" viewBox="0 0 96 96" fill="none" stroke="#2b3d4c" stroke-width="2.2" stroke-linecap="round" stroke-linejoin="round">
  <path d="M14 80h34a30 30 0 1 0-30-30 23 23 0 1 0 30-20 14 14 0 1 0 12 22" stroke-width="8"/>
  <path d="M14 80h34a30 30 0 1 0-30-30 23 23 0 1 0 30-20 14 14 0 1 0 12 22" stroke="#bfe2f5" stroke-width="4"/>
  <rect x="6" y="74" width="14" height="12" rx="2" fill="#1a9aa0"/>
</svg>
