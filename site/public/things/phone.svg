<svg xmlns="http://www.w3.org/2000/svg" viewBox="0 0 96 96" fill="none" stroke="#2b3d4c" stroke-width="2.2" stroke-linecap="round" stroke-linejoin="round">
  <rect x="24" y="12" width="54" height="66" rx="7" fill="#dbe4ea"/>
  <rect x="48" y="21" width="22" height="12" rx="2" fill="#a8e0cf"/>
  <path d="M51 44h0M59 44h0M67 44h0M51 54h0M59 54h0M67 54h0M51 64h0M59 64h0M67 64h0" stroke="#5b6f80" stroke-width="5"/>
  <path d="M24 8h12q5 0 5 5v10q0 4-6 5v32q6 1 6 5v8q0 5-5 5H24q-6 0-6-8V16q0-8 6-8z" fill="#5b6f80"/>
  <path d="M29 78v5q0 8 8 8h18q8 0 8-8v-5" stroke-width="4" stroke-dasharray="0.5 4"/>
</svg>
