<svg xmlns="http://www.w3.org/2000/svg" viewBox="0 0 32 32">
  <rect x="1" y="1" width="14" height="14" rx="4" fill="#e5394f"/>
  <rect x="17" y="1" width="14" height="14" rx="4" fill="#f2a900"/>
  <rect x="1" y="17" width="14" height="14" rx="4" fill="#4f63e8"/>
  <rect x="17" y="17" width="14" height="14" rx="4" fill="#12a594"/>
</svg>
