<svg xmlns="http://www.w3.org/2000/svg" viewBox="0 0 32 32" fill="none" stroke-width="5" stroke-linecap="round">
  <rect width="32" height="32" rx="7" fill="#22384a"/>
  <path d="M9 6l4 7m6 0l4-7" stroke="#efe6d2"/>
  <path d="M9 18l4 7m6 0l4-7" stroke="#d9604f"/>
</svg>
