<svg xmlns="http://www.w3.org/2000/svg" width="160" height="160">
  <!-- Specks of bare paper, to lay over a flat color. -->
  <filter id="tooth" x="0" y="0" width="1" height="1" color-interpolation-filters="sRGB">
    <feTurbulence type="fractalNoise" baseFrequency="0.5 0.8" numOctaves="2" stitchTiles="stitch"/>
    <feColorMatrix values="0 0 0 0 1  0 0 0 0 0.98  0 0 0 0 0.94  0 0 0 3.2 -1.55"/>
  </filter>
  <rect width="160" height="160" filter="url(#tooth)"/>
</svg>
