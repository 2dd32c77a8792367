<svg xmlns="http://www.w3.org/2000/svg" viewBox="0 0 32 32">
  <rect width="32" height="32" rx="7" fill="#f7f2e6"/>
  <path fill="#1b1917" d="M3 1h4q3 14-2 29 0-15-2-29M11 0h4l2 12 3-12h4l-5 19v13h-5V19zM28 2l3 3q-5 12-2 25l-4 2q-3-16 3-30"/>
</svg>
