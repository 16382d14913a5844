<svg xmlns="http://www.w3.org/2000/svg" viewBox="0 0 32 32">
  <path d="M7 14H27L20 29L5 25Z" fill="#fa509b"/>
  <path d="M8 3L5 25L20 29L29 9" fill="none" stroke="#3a2a48" stroke-width="3" stroke-linecap="round" stroke-linejoin="round"/>
</svg>
