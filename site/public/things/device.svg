<svg xmlns="http://www.w3.org/2000/svg" viewBox="0 0 96 96" fill="none" stroke="#2b3d4c" stroke-width="2.2" stroke-linecap="round" stroke-linejoin="round">
  <path d="M66 30q22-3 22-15T68 7 40 9" stroke-width="6"/>
  <path d="M66 30q22-3 22-15T68 7 40 9" stroke="#bfe2f5" stroke-width="2.5"/>
  <path d="M40 5v8l-10-2V7z" fill="#1a9aa0"/>
  <rect x="64" y="24" width="10" height="12" rx="2" fill="#1a9aa0"/>
  <rect x="16" y="20" width="52" height="70" rx="13" fill="#ffffff"/>
  <rect x="24" y="29" width="36" height="27" rx="4" fill="#12414b"/>
  <path d="M28 44h7l3-9 5 16 4-10 2 3h7" stroke="#7af0d8" stroke-width="2"/>
  <circle cx="42" cy="72" r="8" fill="#1a9aa0"/>
  <path d="M42 68v8M38 72h8" stroke="#ffffff" stroke-width="2"/>
  <path d="M26 72h0M58 72h0" stroke="#a9b8c4" stroke-width="5"/>
</svg>
