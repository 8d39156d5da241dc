<svg xmlns="http://www.w3.org/2000/svg" viewBox="0 0 160 80" fill="none" stroke="#2b3d4c" stroke-width="2.2" stroke-linecap="round" stroke-linejoin="round">
  <path d="M3 80V52C3 26 16 12 54 2h52c38 10 51 24 51 50v28" fill="#ffffff"/>
  <path d="M54 2q26 24 52 0" fill="#dbe4ea"/>
  <path d="M80 14v66M34 44v36M126 44v36"/>
  <path d="M80 24v8" stroke="#5b6f80" stroke-width="5"/>
  <rect x="94" y="36" width="20" height="13" rx="2" fill="#1a9aa0" stroke-width="1.5"/>
</svg>
