<svg xmlns="http://www.w3.org/2000/svg" viewBox="0 0 96 96" fill="none" stroke="#2b3d4c" stroke-width="2.2" stroke-linecap="round" stroke-linejoin="round">
  <rect x="10" y="70" width="72" height="12" rx="3" fill="#5b6f80"/>
  <path d="M30 56h58M88 42v28" stroke-width="4"/>
  <path d="M16 70V30h18v12h-5v28zM66 70V30H48v12h5v28z" fill="#dbe4ea"/>
  <path d="M34 32v8M48 32v8" stroke="#1a9aa0" stroke-width="4"/>
</svg>
