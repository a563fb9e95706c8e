<svg xmlns="http://www.w3.org/2000/svg" viewBox="0 0 32 32">
  <rect width="32" height="32" rx="8" fill="#2f6b45"/>
  <path d="m13 8 4 8 3-4 6 12H6z" fill="#fff"/>
</svg>
