<svg xmlns="http://www.w3.org/2000/svg" viewBox="0 0 500 500" width="500" height="500">
  <filter id="creases" x="0" y="0" width="1" height="1" color-interpolation-filters="sRGB">
    <feTurbulence type="turbulence" baseFrequency="0.012 0.02" numOctaves="4" seed="7" stitchTiles="stitch"/>
    <feDiffuseLighting surfaceScale="3" lighting-color="#fff">
      <feDistantLight azimuth="235" elevation="30"/>
    </feDiffuseLighting>
  </filter>
  <rect width="500" height="500" filter="url(#creases)"/>
</svg>
