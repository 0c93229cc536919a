<svg xmlns="http://www.w3.org/2000/svg" viewBox="0 0 32 32">
  <rect width="32" height="32" rx="7" fill="#0a1230"/>
  <ellipse cx="16" cy="17" rx="13" ry="11" fill="#f6f9ff"/>
  <circle cx="10.5" cy="15" r="3.6" fill="#ffc83d"/>
  <circle cx="21.5" cy="15" r="3.6" fill="#ffc83d"/>
  <circle cx="10.5" cy="15" r="1.8" fill="#0a1230"/>
  <circle cx="21.5" cy="15" r="1.8" fill="#0a1230"/>
  <path d="M14 19h4l-2 5z" fill="#0a1230"/>
</svg>
