<svg xmlns="http://www.w3.org/2000/svg" viewBox="0 0 32 32">
  <rect width="32" height="32" rx="7" fill="#14573f"/>
  <path d="M0 16h9M16 23v9" stroke="#ffd84a" stroke-width="3"/>
  <circle cx="16" cy="16" r="6" fill="none" stroke="#ffd84a" stroke-width="4"/>
</svg>
