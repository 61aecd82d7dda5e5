<svg xmlns="http://www.w3.org/2000/svg" viewBox="-62 -62 124 124">
  <rect x="-62" y="-62" width="124" height="124" rx="24" fill="#0e1a2f"/>
  <path fill="#ffbe4d" d="M-48 0Q-46 7-33 7H-21L15 50H22L6 7 27 5 42 22H48L43 0 48-22H42L27-5 6-7 22-50H15L-21-7H-33Q-46-7-48 0Z"/>
</svg>
