<svg xmlns="http://www.w3.org/2000/svg" viewBox="0 0 96 96" fill="none" stroke="#2b3d4c" stroke-width="2.2" stroke-linecap="round" stroke-linejoin="round">
  <g transform="rotate(8 48 48)"><rect x="22" y="8" width="52" height="80" rx="3" fill="#ffffff"/>
  <path d="M28 28l20-12 20 12v54H28z" fill="#dff1fa" stroke="#1a9aa0"/>
  <rect x="34" y="60" width="28" height="15" rx="2" fill="#ffffff" stroke-width="1.5"/>
  <path d="M39 64v7M43 64v7M46 64v7M51 64v7M54 64v7M57 64v7" stroke-width="1.3"/>
  <path d="M37 46l12-14M44 49l7-8" stroke="#ffffff" stroke-width="3"/>
  </g>
</svg>
