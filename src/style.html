<style>
  svg { font: 12px Arial, 'Liberation Sans', Helvetica, sans-serif; fill: #1c3144 }
  text { white-space: pre }
  .paper { fill: #fcfaf4 }
  .loop { fill: #dfecea; fill-rule: evenodd }
  .loop.failing { fill: #f8d3c9 }
  .run { fill: none; stroke: #35526b; stroke-width: 1.8; stroke-linecap: round }
  .run.dangling { stroke: #7a7568; stroke-dasharray: 2 6; stroke-width: 2.2 }
  .run.suspect { stroke: #6b3a00; stroke-width: 2.6 }
  .glow { fill: none; stroke: #ffc53d; stroke-width: 12; stroke-linecap: round }
  .arrow { fill: #35526b }
  .arrow.dangling { fill: #7a7568 }
  .arrow.suspect { fill: #6b3a00 }
  .mark { fill: #1c3144; stroke: #fcfaf4; stroke-width: 2 }
  .name { text-anchor: middle; stroke: #fcfaf4; stroke-width: 3; stroke-linejoin: round; paint-order: stroke }
  .tag { text-anchor: middle; fill: #14565c }
  .tag rect { fill: #fff; stroke: #9dbfbf }
  .tag .id { font-size: 9.5px }
  .tag.failing { fill: #fff; font-weight: bold }
  .tag.failing rect { fill: #b3261e; stroke: #b3261e }
  .leader { fill: none; stroke: #66757f; stroke-width: 0.8 }
  .tip { fill: #66757f }
  .badge { text-anchor: middle; font-size: 10px; font-weight: bold; fill: #452500 }
  .badge circle { fill: #ffc53d; stroke: #6b3a00; stroke-width: 1.2 }
  .title { font: 24px Georgia, 'Liberation Serif', serif }
  .verdict { font-size: 15px }
  .section { font: 16px Georgia, 'Liberation Serif', serif }
  .strong { font-weight: bold }
  .alarm { font-weight: bold; fill: #b3261e }
  .faint { fill: #5d6b75 }
  .rule { stroke: #d9d3c3 }
</style>
