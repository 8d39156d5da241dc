<svg xmlns="http://www.w3.org/2000/svg" viewBox="0 0 96 96" fill="none" stroke="#2b3d4c" stroke-width="2.2" stroke-linecap="round" stroke-linejoin="round">
  <g transform="rotate(42 48 48)"><path d="M45 52h6v32l2 5-2 9h-6l-2-9 2-5z" fill="#dbe4ea"/>
  <rect x="37" y="0" width="22" height="46" rx="9" fill="#3f7fd0"/>
  <path d="M44 10v25M52 10v25" stroke="#bfe2f5"/>
  <rect x="41" y="46" width="14" height="9" rx="2" fill="#5b6f80"/>
  </g>
</svg>
