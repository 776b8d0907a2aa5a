<svg xmlns="http://www.w3.org/2000/svg" viewBox="-10 -10 20 20">
  <circle r="10" fill="#d92b45"/>
  <path d="M-9 2 C-5 -8 2 2 9 -2 C5 8 -2 -2 -9 2" fill="#ffc2c9" transform="rotate(-25)"/>
</svg>
