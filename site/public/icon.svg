<svg xmlns="http://www.w3.org/2000/svg" viewBox="0 0 32 32">
  <rect width="32" height="32" rx="6" fill="#16130f"/>
  <path d="M3 7h26v18H3z" fill="#ffd92e"/>
  <circle cx="16" cy="16" r="7" fill="#e8372c"/>
  <path d="M16 6v20" stroke="#16130f" stroke-width="1.5"/>
</svg>
