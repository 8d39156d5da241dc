<svg xmlns="http://www.w3.org/2000/svg" viewBox="0 0 96 96" fill="none" stroke="#2b3d4c" stroke-width="2.2" stroke-linecap="round" stroke-linejoin="round">
  <path d="M44 26l3-20h2l3 20z" fill="#ffffff"/>
  <rect x="39" y="26" width="18" height="11" rx="2" fill="#7a63c9"/>
  <path d="M39 37h18q10 3 10 14v33q0 6-6 6H35q-6 0-6-6V51q0-11 10-14z" fill="#ffffff"/>
  <path d="M29 55h38v24H29z" fill="#d9d0f7"/>
  <path d="M48 59q6 8 5 12a5 5 0 0 1-10 0q-1-4 5-12z" fill="#7a63c9" stroke="none"/>
</svg>
