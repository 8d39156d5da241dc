<svg xmlns="http://www.w3.org/2000/svg" viewBox="0 0 96 96" fill="none" stroke="#2b3d4c" stroke-width="2.2" stroke-linecap="round" stroke-linejoin="round">
  <rect x="6" y="22" width="84" height="58" rx="7" fill="#ffffff"/>
  <g fill="#bfe2f5" stroke="none"><rect x="12" y="28" width="21" height="21" rx="4"/>
  <rect x="37.5" y="28" width="21" height="21" rx="4"/>
  <rect x="63" y="28" width="21" height="21" rx="4"/>
  <rect x="12" y="53" width="21" height="21" rx="4"/>
  <rect x="37.5" y="53" width="21" height="21" rx="4"/>
  <rect x="63" y="53" width="21" height="21" rx="4"/>
  </g>
  <g stroke-width="1.8"><circle cx="22.5" cy="38.5" r="6" fill="#1a9aa0"/>
  <circle cx="22.5" cy="38.5" r="2" fill="#ffffff"/>
  <circle cx="73.5" cy="63.5" r="6" fill="#1a9aa0"/>
  <circle cx="73.5" cy="63.5" r="2" fill="#ffffff"/>
  <path d="M43 33h10v4h-3v8h-4v-8h-3zM17.5 58h10v4h-3v8h-4v-8h-3z" fill="#dbe4ea"/>
  <path d="M68 33l11 2-11 3 11 2-11 3M43 58l11 2-11 3 11 2-11 3"/>
  </g>
</svg>
