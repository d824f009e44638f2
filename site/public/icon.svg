<svg xmlns="http://www.w3.org/2000/svg" viewBox="0 0 32 32">
  <rect width="32" height="32" rx="7" fill="#a81e16"/>
  <circle cx="16" cy="16" r="10" fill="#fff6e4" stroke="#f3c152" stroke-width="3"/>
  <circle cx="16" cy="16" r="3" fill="#e5452c"/>
</svg>
