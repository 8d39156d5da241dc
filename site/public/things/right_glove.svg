<svg xmlns="http://www.w3.org/2000/svg" viewBox="0 0 96 96" fill="none" stroke="#2b3d4c" stroke-width="2.2" stroke-linecap="round" stroke-linejoin="round">
  <g transform="matrix(-1 0 0 1 96 0)"><path d="M31 76c-5-8-9-15-10-24l-4-22c-1-7 7-8 9-2l4 16-1-28c0-7 9-7 9 0l3 24 1-30c0-7 10-7 10 0v30l5-24c1-7 10-5 9 2l-4 35 9-9c6-5 12 1 8 7L62 76z" fill="#7fb2f0"/>
  <path d="M30 76h33l2 15H28z" fill="#5b95e0"/>
  <path d="M38 56q9-3 17 2" stroke="#4a80c8" stroke-width="1.5"/>
  </g>
</svg>
