<svg xmlns="http://www.w3.org/2000/svg" viewBox="0 0 32 32">
  <rect width="32" height="32" rx="7" fill="#04202a"/>
  <path d="M12 9c0 7 8 7 8 14" fill="none" stroke="#4ff0cf" stroke-width="2"/>
  <circle cx="12" cy="9" r="4" fill="#4ff0cf"/>
  <circle cx="20" cy="23" r="5" fill="#4ff0cf"/>
</svg>
