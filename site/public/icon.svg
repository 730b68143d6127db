<svg xmlns="http://www.w3.org/2000/svg" viewBox="0 0 32 32">
  <rect width="32" height="32" rx="7" fill="#0b3138"/>
  <path d="M0 22q4-3 8 0t8 0 8 0 8 0v3a7 7 0 0 1-7 7H7a7 7 0 0 1-7-7z" fill="#1b9fb8"/>
  <path d="M6 19C7 11 11 8 14 7l-1-3 5 2c5 0 8 3 7 6l5 4-1 1-6-3h-3l-2 4-2-4c-3 0-6 2-8 6l2 4-4-2-4 1z" fill="#f99cba"/>
</svg>
