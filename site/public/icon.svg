<svg xmlns="http://www.w3.org/2000/svg" viewBox="-16 -16 32 32" fill="none" stroke-width="4">
  <circle r="13.5" stroke="#f0592b" pathLength="24" stroke-dasharray="3 1" transform="rotate(-82)"/>
  <circle r="8" stroke="#f5a623" pathLength="24" stroke-dasharray="6.6 1.4" transform="rotate(-80)"/>
  <circle r="3.5" fill="#12a594"/>
</svg>
