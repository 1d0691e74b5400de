<svg xmlns="http://www.w3.org/2000/svg" viewBox="0 0 32 32">
  <path d="M16 4l10 12-10 12L6 16z" fill="#b8372b"/>
  <path d="M14 2l14 16M18 2L4 18M4 14l14 16M28 14L14 30" stroke="#dfa862" stroke-width="3.5" stroke-linecap="round"/>
  <circle cx="16" cy="16" r="3" fill="#ffc933"/>
</svg>
