<svg xmlns="http://www.w3.org/2000/svg" viewBox="0 0 96 96" fill="none" stroke="#2b3d4c" stroke-width="2.2" stroke-linecap="round" stroke-linejoin="round">
  <g transform="rotate(35 48 48)"><path d="M46 4q-14 12-10 30l8 12h8l8-12Q64 16 50 4l-2 22z" fill="#dbe4ea"/>
  <path d="M39 40q-18 22-9 50 4 5 8 0-4-24 10-42zM57 40q18 22 9 50-4 5-8 0 4-24-10-42z" fill="#3f7fd0"/>
  <circle cx="48" cy="36" r="4" fill="#5b6f80"/>
  </g>
</svg>
