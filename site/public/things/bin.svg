<svg xmlns="http://www.w3.org/2000/svg" viewBox="0 0 96 96" fill="none" stroke="#2b3d4c" stroke-width="2.2" stroke-linecap="round" stroke-linejoin="round">
  <path d="M26 34h44l-4 56H30z" fill="#a9b8c4"/>
  <path d="M39 47l1 30M57 47l-1 30" stroke="#5b6f80"/>
  <path d="M24 30h48v8q-6 5-12 0-6 5-12 0-6 5-12 0-6 5-12 0z" fill="#bfe2f5"/>
  <path d="M22 30q2-13 26-13t26 13z" fill="#dbe4ea"/>
  <path d="M42 17v-5h12v5"/>
  <rect x="39" y="86" width="18" height="6" rx="2" fill="#5b6f80"/>
</svg>
