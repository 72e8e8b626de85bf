<svg xmlns="http://www.w3.org/2000/svg" viewBox="0 0 32 32">
  <rect width="32" height="32" rx="7" fill="#0f6e72"/>
  <g fill="none" stroke-linecap="round" stroke-linejoin="round" stroke-width="2.5">
    <path d="M5 12h4M18 12h6M18 20h9" stroke="#fff"/>
    <path d="M17 6.5h-3.5v19H17" stroke="#f7c862"/>
  </g>
</svg>
