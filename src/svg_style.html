<style>
  text { font: 14px "DejaVu Sans", Verdana, sans-serif; fill: #1d2733 }
  .title { font-size: 24px; font-weight: bold }
  .heading { font-weight: bold }
  .middle { text-anchor: middle }
  .end { text-anchor: end }
  .paper { fill: #fff }
  .ice { fill: #e0f0f8 }
  .rock { fill: #5b4a3c }
  .screw { fill: #fff; stroke: #1d2733; stroke-width: 2 }
  .grid { fill: none; stroke: #1d2733; stroke-opacity: 0.14 }
  .rope { fill: none; stroke: #1d2733; stroke-width: 1.5 }
  .room { fill: none; stroke: #5b4a3c; stroke-width: 1.5; stroke-dasharray: 5 4 }
  .screw_force { fill: none; stroke: #542788; stroke-width: 2.5; stroke-linejoin: round }
  .climber_force { fill: none; stroke: #1c8fd1; stroke-width: 2; stroke-linejoin: round }
  .ground_strike { fill: #b2182b }
  .ledge_strike { fill: #ea6a2b }
  .near_miss { fill: #f3c74f }
  .on_rope { fill: #a4b0be }
  .faint { fill-opacity: 0.12 }
</style>
