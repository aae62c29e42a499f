<svg xmlns="http://www.w3.org/2000/svg" viewBox="-14 -14 28 28" fill="#ffdf2b" stroke="#b98200">
  <circle cy="-7" r="6"/>
  <circle cx="6.7" cy="-2.2" r="6"/>
  <circle cx="4.1" cy="5.7" r="6"/>
  <circle cx="-4.1" cy="5.7" r="6"/>
  <circle cx="-6.7" cy="-2.2" r="6"/>
  <circle r="3.6" fill="#f08a00"/>
</svg>
