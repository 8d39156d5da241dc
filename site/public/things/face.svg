<svg xmlns="http://www.w3.org/2000/svg" viewBox="0 0 96 96" fill="none" stroke="#2b3d4c" stroke-width="2.2" stroke-linecap="round" stroke-linejoin="round">
  <path d="M48 5C27 5 17 21 17 43c0 15 4 27 10 34l-5 19h52l-5-19c6-7 10-19 10-34C79 21 69 5 48 5z" fill="#ffffff"/>
  <path d="M48 21c-14 0-22 9-22 23 0 17 9 31 22 31s22-14 22-31c0-14-8-23-22-23z" fill="#d9a47f"/>
  <path d="M27 53q21-9 42 0c-2 13-10 22-21 22S29 66 27 53z" fill="#8fd0ea"/>
  <path d="M36 59q12-3 24 0M39 66q9-2 18 0" stroke="#4f9dbd" stroke-width="1.5"/>
  <path d="M24 36q0-5 6-5h36q6 0 6 5v6q0 6-6 6H55l-7-5-7 5H30q-6 0-6-6z" fill="#e8f7fd" fill-opacity=".75"/>
  <path d="M38 38v2M58 38v2" stroke-width="4"/>
</svg>
