<svg xmlns="http://www.w3.org/2000/svg" viewBox="-10 0 84 84">
  <path fill="#241b19" d="M8 20h48v54a8 8 0 0 1-8 8H16a8 8 0 0 1-8-8z"/>
  <rect fill="#f7a440" x="14" y="36" width="36" height="40" rx="5"/>
  <path fill="#b3382c" d="M22 2h20v8h14a4 4 0 0 1 4 4v8H4v-8a4 4 0 0 1 4-4h14z"/>
</svg>
