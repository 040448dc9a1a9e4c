<svg xmlns="http://www.w3.org/2000/svg" viewBox="0 0 32 32">
  <rect width="32" height="32" rx="7" fill="#0b3a58"/>
  <path d="M16 27V17l-6-5V7m6 10 2-5V5m-2 17 8-5 1-6M10 12l-4-1m10 12-8-3" fill="none" stroke="#fb6a7e" stroke-width="3" stroke-linecap="round" stroke-linejoin="round"/>
</svg>
