<svg xmlns="http://www.w3.org/2000/svg" viewBox="0 0 32 32">
  <rect x="1" y="5" width="30" height="22" rx="3" fill="#efd9a7"/>
  <path d="M2 7l14 11L30 7" fill="none" stroke="#b98a2f" stroke-width="1.5"/>
  <circle cx="16" cy="18" r="5.5" fill="#8c2f4e"/>
</svg>
