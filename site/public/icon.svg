<svg xmlns="http://www.w3.org/2000/svg" viewBox="0 0 32 32">
  <rect y="5" width="32" height="22" rx="3" fill="#2a2140"/>
  <rect x="3" y="8" width="26" height="16" rx="1.5" fill="#fdf0d5"/>
  <path d="M3 16h26" stroke="#ff6b57" stroke-width="6"/>
  <path d="M11 16h.1M21 16h.1" stroke="#2a2140" stroke-width="7" stroke-linecap="round"/>
</svg>
