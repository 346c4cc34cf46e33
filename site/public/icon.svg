<svg xmlns="http://www.w3.org/2000/svg" viewBox="0 0 32 32">
  <rect width="32" height="32" rx="7" fill="#0c3a58"/>
  <path d="M2 25 12 7h8l10 18q-14 6-28 0" fill="#6cb84a"/>
  <path d="M12 7h8l-1 8 4 12-7 1-1-12z" fill="#ff7a1f"/>
</svg>
