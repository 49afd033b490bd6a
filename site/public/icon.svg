<svg xmlns="http://www.w3.org/2000/svg" viewBox="-40 -46 80 80" stroke="#4a3328" stroke-width="2.5" stroke-linejoin="round">
  <path id="horn" fill="#d9b48c" d="M6-18C7-35 29-40 36-26C41-15 30-7 24-13C21-17 25-21 28-19C29-27 17-27 16-14z"/>
  <use href="#horn" transform="scale(-1 1)"/>
  <ellipse cy="4" rx="25" ry="26" fill="#fdecd4"/>
  <path fill="#f3c662" d="M-15-11a6 6 0 0 1 1-11a7 7 0 0 1 9-5a7 7 0 0 1 10 0a7 7 0 0 1 9 5a6 6 0 0 1 1 11a6 6 0 0 1-10 1a6 6 0 0 1-10 0a6 6 0 0 1-10-1z"/>
  <path stroke-width="7" stroke-linecap="round" d="M-10 4v1M10 4v1M-1 16h2"/>
</svg>
