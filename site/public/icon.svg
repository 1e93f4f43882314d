<svg xmlns="http://www.w3.org/2000/svg" viewBox="0 0 32 32">
  <circle cx="16" cy="16" r="16" fill="#8cdcf5"/>
  <ellipse cx="16" cy="18" rx="10" ry="11.5" fill="#111827"/>
  <ellipse cx="16" cy="20" rx="7.5" ry="8.5" fill="#ffd878"/>
  <ellipse cx="16" cy="8.5" rx="6.3" ry="5.5" fill="#111827"/>
  <circle cx="13.7" cy="8" r="1.1" fill="white"/>
  <circle cx="18.3" cy="8" r="1.1" fill="white"/>
  <ellipse cx="16" cy="10.8" rx="2" ry="1" fill="#ffb347"/>
</svg>
