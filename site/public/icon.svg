<svg xmlns="http://www.w3.org/2000/svg" viewBox="0 0 32 32" stroke="#1f2c4f" stroke-width="1.5" stroke-linejoin="round">
  <path fill="#fff6d9" d="M17 12L31 1 20 15Z"/>
  <path fill="#a9b9cf" d="M1 31C0 14 12 7 19 13S18 32 1 31Z"/>
  <circle cx="13" cy="17" r="1"/>
</svg>
