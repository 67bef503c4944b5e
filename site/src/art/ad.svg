<svg xmlns="http://www.w3.org/2000/svg" viewBox="0 0 100 142" preserveAspectRatio="none">
  <path d="M7 8h86v126H7z" fill="#0f8fd6"/>
  <path d="M82 60 91 69 79 74 83 86 70 85 68 98 57 91 50 102 43 91 32 98 30 85 17 86 21 74 9 69 18 60 9 51 21 46 17 34 30 35 32 22 43 29 50 18 57 29 68 22 70 35 83 34 79 46 91 51z" fill="#fff36b"/>
  <path d="M28 73l9-26h2l9 26M32 65h12M56 48v23h5a11 11.5 0 0 0 0-23z" fill="none" stroke="#111" stroke-width="5.5"/>
  <path d="M20 113h60M30 123h40" stroke="#fff" stroke-width="4"/>
</svg>
