<svg xmlns="http://www.w3.org/2000/svg" viewBox="0 0 32 32">
  <rect width="32" height="32" rx="7" fill="#0b0910"/>
  <path d="M16 3c4 5 5 8 5 10a5 5 0 0 1-10 0c0-2 1-5 5-10z" fill="#ffc454"/>
  <rect x="12" y="20" width="8" height="9" rx="1" fill="#fff2d0"/>
</svg>
