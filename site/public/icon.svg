<svg xmlns="http://www.w3.org/2000/svg" viewBox="-16 -16 32 32">
  <path fill="#3fb8ac" d="M16 0 7 4 8 14 0 8-8 14-7 4-16 0-7-4-8-14 0-8 8-14 7-4Z"/>
  <circle r="5.5" fill="#eadfc6"/>
  <circle r="1.6" fill="#6b4a20"/>
</svg>
