<svg xmlns="http://www.w3.org/2000/svg" viewBox="-2 0 36 36">
  <g transform="rotate(14 16 20)">
    <path d="M16 3v9" stroke="#b9853d" stroke-width="4" stroke-linecap="round"/>
    <path d="M2 17q11 4 14 18q3-14 14-18z" fill="#b9853d"/>
    <rect x="1" y="10" width="30" height="8" rx="3" fill="#ea3d31"/>
  </g>
</svg>
