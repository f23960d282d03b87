<svg xmlns="http://www.w3.org/2000/svg" viewBox="0 0 32 32" fill="none" stroke-linecap="round">
  <rect width="32" height="32" rx="7" fill="#261b17"/>
  <path d="M6 23C16 23 16 9 26 9" stroke="#e6bb55" stroke-width="6"/>
  <path d="M6 9C16 9 16 23 26 23" stroke="#de5d48" stroke-width="6"/>
</svg>
