<svg xmlns="http://www.w3.org/2000/svg" viewBox="0 0 32 32">
  <rect x="1" y="8" width="30" height="16" fill="#e2edf9" stroke="#16407a" stroke-width="2"/>
  <path d="M18 9v14m0-7 7-7m-7 14 12-12m-5 12 5-5" stroke="#b3261e" stroke-width="2"/>
</svg>
