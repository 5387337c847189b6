<svg xmlns="http://www.w3.org/2000/svg" viewBox="0 0 32 32">
  <rect width="32" height="32" rx="7" fill="#1f5c4d"/>
  <g stroke-width="3.6" stroke-linecap="round">
    <path d="M17 7.5h8.5" stroke="#f4c56a"/>
    <path d="M13.5 13.2h9" stroke="#8fdccb"/>
    <path d="M10 18.8h9" stroke="#9cc2f7"/>
    <path d="M6.5 24.5h8.5" stroke="#cdb0f2"/>
  </g>
</svg>
