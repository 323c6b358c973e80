<svg xmlns="http://www.w3.org/2000/svg" viewBox="0 0 32 32">
  <rect width="32" height="32" rx="7" fill="#cfe5ec"/>
  <path d="M2 20h2l5-11 5 11h2v3H2z" fill="#1c56b8"/>
  <path d="M16 20h1v-2a6 6 0 0 1 12 0v2h1v3H16z" fill="#cc2f2a"/>
</svg>
