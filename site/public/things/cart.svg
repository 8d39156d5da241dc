<svg xmlns="http://www.w3.org/2000/svg" viewBox="0 0 96 96" fill="none" stroke="#2b3d4c" stroke-width="2.2" stroke-linecap="round" stroke-linejoin="round">
  <rect x="27" y="19" width="26" height="19" rx="2" fill="#3f7fd0"/>
  <path d="M35 26h10" stroke="#ffffff"/>
  <rect x="57" y="27" width="19" height="11" rx="2" fill="#bfe2f5"/>
  <rect x="36" y="55" width="34" height="15" rx="2" fill="#d9b98a"/>
  <path d="M6 16h7q6 0 6 6v58M83 38v42" stroke-width="4"/>
  <rect x="17" y="38" width="68" height="6" rx="2" fill="#dbe4ea"/>
  <rect x="17" y="70" width="68" height="6" rx="2" fill="#dbe4ea"/>
  <circle cx="22" cy="86" r="6" fill="#5b6f80"/>
  <circle cx="80" cy="86" r="6" fill="#5b6f80"/>
</svg>
