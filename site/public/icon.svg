<svg xmlns="http://www.w3.org/2000/svg" viewBox="0 0 32 32" stroke-width="3" stroke-linejoin="round">
  <rect x="2" y="6" width="28" height="20" rx="3" fill="#fffdf6" stroke="#2f5fb3"/>
  <path d="M4 9l12 9 12-9" fill="none" stroke="#c8403a"/>
</svg>
