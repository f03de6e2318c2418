<svg xmlns="http://www.w3.org/2000/svg" viewBox="-16 -16 32 32">
  <circle r="13.5" fill="none" stroke="#6fae45" stroke-width="5" stroke-dasharray="1.6 3.7"/>
  <circle r="10.5" fill="#d0283a" stroke="#a9cf58" stroke-width="3"/>
  <path d="M0-12V12" stroke="#a9cf58" stroke-width="2"/>
</svg>
