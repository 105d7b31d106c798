<svg xmlns="http://www.w3.org/2000/svg" viewBox="0 0 48 48">
  <rect width="48" height="48" rx="8" fill="#1f3d2e"/>
  <path fill="#d6a044" d="M41 48C42 32 38 18 29 13L28 5L24 11.5C21 12.5 19 15 17.5 18L9.5 29C8 31.5 9.5 34.5 12.5 35C15 35.5 16.5 34 18 32.5C21 32 24 30.5 25.5 28C26 34 23 41 19 48Z"/>
</svg>
