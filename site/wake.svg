<svg xmlns="http://www.w3.org/2000/svg" viewBox="0 0 24 20" fill="none" stroke="#000" stroke-width="1.7">
  <path d="M0 10C4 -1 8 -1 12 10S20 21 24 10"/>
  <path d="M0 10C4 21 8 21 12 10S20 -1 24 10" opacity=".55"/>
</svg>
