<svg xmlns="http://www.w3.org/2000/svg" viewBox="0 0 32 32">
  <rect width="32" height="32" rx="6" fill="#172226"/>
  <rect x="9" y="2" width="14" height="28" fill="#fbf7ed"/>
  <rect x="10" y="4" width="12" height="5" rx="2" fill="#128cde"/>
  <rect x="10" y="11" width="12" height="5" rx="2" fill="#fad016"/>
  <rect x="10" y="18" width="12" height="4" rx="2" fill="#de1a62"/>
  <rect x="10" y="25" width="12" height="3" rx="1.5" fill="#342e2c"/>
</svg>
