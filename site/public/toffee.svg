<svg xmlns="http://www.w3.org/2000/svg" viewBox="-21 -21 42 42" fill="#ffd98a">
  <circle r="21" fill="#a85a17"/>
  <path d="M -8 0 l -9 -7 v 14 z M 8 0 l 9 -7 v 14 z"/>
  <ellipse rx="10" ry="7.5"/>
</svg>
