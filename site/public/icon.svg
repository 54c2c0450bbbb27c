<svg xmlns="http://www.w3.org/2000/svg" viewBox="0 0 32 32">
  <rect width="32" height="32" rx="6" fill="#21332f"/>
  <path d="M13 21C1 10 9 3 16 3S31 10 19 21Z" fill="#ff9c8a"/>
  <path d="M13 24h6v5h-6z" fill="#f7df8a"/>
</svg>
