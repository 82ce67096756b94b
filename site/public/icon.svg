<svg xmlns="http://www.w3.org/2000/svg" viewBox="0 0 16 16" stroke-width="2" stroke-linecap="round">
  <rect width="16" height="16" rx="3" fill="#fffdf9"/>
  <path d="M3 4h10" stroke="#3a332d"/>
  <path d="M3 8h6" stroke="#3a8fe0"/>
  <path d="M7 12h6" stroke="#d9731a"/>
</svg>
