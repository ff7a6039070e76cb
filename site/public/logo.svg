<svg xmlns="http://www.w3.org/2000/svg" viewBox="0 0 56 40">
  <circle cx="20" cy="20" r="17" fill="#f2b35c"/>
  <circle cx="36" cy="20" r="17" fill="#ee9aa6"/>
  <path d="M28 5a17 17 0 0 1 0 30a17 17 0 0 1 0-30z" fill="#9d2852"/>
  <path d="M28 25.5l-4.6-4.8a3.1 3.1 0 1 1 4.6-4.1a3.1 3.1 0 1 1 4.6 4.1z" fill="#fff"/>
</svg>
