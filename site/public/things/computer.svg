<svg xmlns="http://www.w3.org/2000/svg" viewBox="0 0 96 96" fill="none" stroke="#2b3d4c" stroke-width="2.2" stroke-linecap="round" stroke-linejoin="round">
  <path d="M42 58h12l2 12H40z" fill="#a9b8c4"/>
  <rect x="11" y="10" width="74" height="50" rx="5" fill="#5b6f80"/>
  <rect x="17" y="16" width="62" height="38" rx="1" fill="#bfe2f5" stroke="none"/>
  <path d="M24 25l3 3 5-6M24 37l3 3 5-6" stroke="#1a9aa0"/>
  <path d="M39 25h32M39 37h24M39 47h28" stroke="#6ba6c7"/>
  <path d="M17 72h62l8 17H9z" fill="#dbe4ea"/>
  <path d="M23 78h50M20 84h56" stroke="#5b6f80" stroke-dasharray="2 5"/>
</svg>
