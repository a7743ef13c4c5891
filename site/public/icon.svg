<svg xmlns="http://www.w3.org/2000/svg" viewBox="0 0 32 32">
  <rect width="32" height="32" rx="7" fill="#d8eef5"/>
  <g transform="rotate(10 13 23)">
    <path d="M13 18v-4L23 4" fill="none" stroke="#e09a12" stroke-width="2.5" stroke-linecap="round"/>
    <path d="M5 17h16v10H5z" fill="#17324a"/>
  </g>
  <path d="M26 6v8" stroke="#17324a"/>
  <path d="M23.5 14h5v4h-5z" fill="#d9572b"/>
  <path d="M0 23h32v2a7 7 0 0 1-7 7H7a7 7 0 0 1-7-7z" fill="#1b9aaa" opacity=".75"/>
</svg>
