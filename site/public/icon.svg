<svg xmlns="http://www.w3.org/2000/svg" viewBox="0 0 32 32">
  <rect x="5" y="5" width="26" height="15" rx="3" fill="#3370c4"/>
  <rect x="1" y="12" width="26" height="15" rx="3" fill="#b8429a"/>
  <circle cx="14" cy="19.5" r="4" fill="#fff"/>
</svg>
