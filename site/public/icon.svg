<svg xmlns="http://www.w3.org/2000/svg" viewBox="0 0 100 104" fill="#f7cb2d" stroke="#33302b" stroke-width="6" stroke-linejoin="round">
  <path d="M19 26h62l-8 74H27z"/>
  <path d="M11 26v-9l20-8h38l20 8v9z"/>
</svg>
