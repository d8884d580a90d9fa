<svg xmlns="http://www.w3.org/2000/svg" viewBox="0 0 32 32" fill="none">
  <path d="M6 26c2-7 7-3 10-10s8-3 10-10" stroke="#b23a2e" stroke-width="11"/>
  <path d="M6 26c2-7 7-3 10-10s8-3 10-10" stroke="#fbe6d4" stroke-width="3"/>
</svg>
