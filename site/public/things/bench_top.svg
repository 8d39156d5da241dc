<svg xmlns="http://www.w3.org/2000/svg" viewBox="0 0 96 96" fill="none" stroke="#2b3d4c" stroke-width="2.2" stroke-linecap="round" stroke-linejoin="round">
  <path d="M16 48v34M80 48v34M16 70h64" stroke-width="4"/>
  <path d="M20 24h56l14 20H6z" fill="#dbe4ea"/>
  <rect x="6" y="44" width="84" height="8" rx="2" fill="#a9b8c4"/>
</svg>
