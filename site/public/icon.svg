<svg xmlns="http://www.w3.org/2000/svg" viewBox="0 0 16 16">
  <path d="M0 1h16v5H0z" fill="#a8916b"/>
  <path d="M0 6h16v5H0z" fill="#d2825c"/>
  <path d="M0 11h16v5H0z" fill="#dcb25f"/>
  <path d="M2 1v5h2v4h2v4h4v-4h2V6h2V1" fill="#fbf6e9" stroke="#2e251b"/>
</svg>
