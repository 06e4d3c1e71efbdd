<svg xmlns="http://www.w3.org/2000/svg" viewBox="-16 -16 32 32">
  <path d="M0-16 4-9 11-11 9-4 16 0 9 4 11 11 4 9 0 16-4 9-11 11-9 4-16 0-9-4-11-11-4-9Z" fill="#ffc933"/>
  <circle r="5" fill="#c22b84" stroke="#fff8e0" stroke-width="2"/>
</svg>
