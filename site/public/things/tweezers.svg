<svg xmlns="http://www.w3.org/2000/svg" viewBox="0 0 96 96" fill="none" stroke="#2b3d4c" stroke-width="2.2" stroke-linecap="round" stroke-linejoin="round">
  <g transform="rotate(42 48 48)"><path d="M44 -2q4-4 8 0l9 56-3 44-6-44-4-38-4 38-6 44-3-44z" fill="#dbe4ea"/>
  <path d="M37.5 38h8l-1.5 16h-9zM58.5 38h-8l1.5 16h9z" fill="#3f7fd0"/>
  </g>
</svg>
