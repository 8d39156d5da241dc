<svg xmlns="http://www.w3.org/2000/svg" viewBox="0 0 96 96" fill="none" stroke="#2b3d4c" stroke-width="2.2" stroke-linecap="round" stroke-linejoin="round">
  <path d="M48 14l36 15v40L48 86 12 69V29z" fill="#d9b98a"/>
  <path d="M48 45l36-16v40L48 86z" fill="#c5a06b"/>
  <path d="M12 29l36 16"/>
  <path d="M26 23l36 16v12l8-4V35L35 19z" fill="#f5ead6" stroke-width="1.5"/>
</svg>
