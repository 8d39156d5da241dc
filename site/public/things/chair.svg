<svg xmlns="http://www.w3.org/2000/svg" viewBox="0 0 96 96" fill="none" stroke="#2b3d4c" stroke-width="2.2" stroke-linecap="round" stroke-linejoin="round">
  <path d="M48 36v42M26 86l22-8 22 8" stroke-width="4"/>
  <rect x="30" y="7" width="36" height="30" rx="10" fill="#3f7fd0"/>
  <rect x="22" y="47" width="52" height="12" rx="6" fill="#3f7fd0"/>
  <circle cx="25" cy="88" r="4" fill="#5b6f80"/>
  <circle cx="71" cy="88" r="4" fill="#5b6f80"/>
</svg>
