<svg xmlns="http://www.w3.org/2000/svg" viewBox="0 0 32 32">
  <rect width="32" height="32" rx="6" fill="#102c39"/>
  <path d="M3 7h8v18H3zM21 7h8v18h-8z" fill="#ffd95a"/>
  <path d="M12 7h8v18h-8z" fill="#27677c"/>
</svg>
