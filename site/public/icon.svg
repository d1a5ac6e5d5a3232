<svg xmlns="http://www.w3.org/2000/svg" viewBox="0 0 32 32">
  <g transform="rotate(-35 16 16)">
    <rect x="0" y="9" width="32" height="14" rx="7" fill="#4f9636"/>
    <path d="M9 9v14M16 9v14M23 9v14" stroke="#f0d898" stroke-width="2"/>
  </g>
</svg>
