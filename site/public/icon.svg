<svg xmlns="http://www.w3.org/2000/svg" viewBox="0 0 32 32" fill="#0b7a8c">
  <path d="M16 18V8M16 18l-9 6M16 18l9 6" stroke="#0b7a8c" stroke-width="3"/>
  <circle cx="16" cy="7" r="6"/><circle cx="6.5" cy="24" r="6"/><circle cx="25.5" cy="24" r="6"/>
</svg>
