<svg xmlns="http://www.w3.org/2000/svg" viewBox="0 0 32 32">
  <rect x="1" y="4" width="30" height="21" rx="4" fill="#dc3b2f"/>
  <path d="M4 10h24M4 17h24" stroke="#fff3d6" stroke-width="4" stroke-dasharray="4.5 2"/>
  <circle cx="9" cy="25" r="4" fill="#1a2a39"/>
  <circle cx="23" cy="25" r="4" fill="#1a2a39"/>
</svg>
