<svg xmlns="http://www.w3.org/2000/svg" viewBox="0 0 32 32">
  <circle cx="16" cy="16" r="16" fill="#0c1012"/>
  <path d="M20 14q5 2 9 1q0 6-9 5z" fill="#ff8a2b"/>
  <circle cx="14" cy="16" r="9" fill="#ffd23f"/>
  <circle cx="17.5" cy="13" r="1.6" fill="#0c1012"/>
</svg>
