<svg xmlns="http://www.w3.org/2000/svg" viewBox="0 0 32 32">
  <rect width="32" height="32" rx="7" fill="#1b1a3d"/>
  <circle cx="16" cy="17" r="9" fill="none" stroke="#ffe9c2" stroke-width="1.5"/>
  <circle cx="16" cy="8" r="4.5" fill="#ff8f84"/>
  <circle cx="23.8" cy="21.5" r="4.5" fill="#4fd6e0"/>
  <circle cx="8.2" cy="21.5" r="4.5" fill="#f2c744"/>
</svg>
