<svg xmlns="http://www.w3.org/2000/svg" viewBox="0 0 32 32">
  <rect width="32" height="32" rx="7" fill="#0d4560"/>
  <path d="M16 10c0-8 10-5 5 2 8-3 10 8 1 7 6 6-3 12-6 4-3 8-12 2-6-4-9 1-7-10 1-7-5-7 5-10 5-2z" fill="#e9636d" stroke="#ffdf94" stroke-width="2" stroke-linejoin="round"/>
</svg>
