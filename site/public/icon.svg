<svg xmlns="http://www.w3.org/2000/svg" viewBox="-3 -3 30 30">
  <rect x="-3" y="-3" width="30" height="30" rx="6" fill="#0a253d"/>
  <path fill="none" stroke="#f56675" stroke-width="2.4" stroke-linecap="round"
    d="M12 22V3M12 17C7 15 4 12 2 8M12 17C17 15 20 12 22 8M12 12C9 10 7 7 6.5 4M12 12C15 10 17 7 17.5 4"/>
</svg>
