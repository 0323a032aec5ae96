<svg xmlns="http://www.w3.org/2000/svg" viewBox="0 0 32 32">
  <path d="M3 3h13l14 14-13 13L3 16z" fill="#27566b"/>
  <circle cx="10" cy="10" r="2.6" fill="#fffdf8"/>
</svg>
