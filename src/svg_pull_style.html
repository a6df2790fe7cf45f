<style>
  .cross { fill: none; stroke: #1d2733; stroke-width: 2.5 }
  .hatch { fill: #1d2733; fill-opacity: 0.55 }
  .new_strike { fill: url(#hatching); stroke: #1d2733 }
  .pointer { fill: #1d2733 }
</style>
<defs>
  <pattern id='hatching' width='9' height='9' patternUnits='userSpaceOnUse' patternTransform='rotate(45)'>
    <rect class='hatch' width='1.5' height='9'></rect>
  </pattern>
</defs>
