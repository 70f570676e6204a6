<style>
  svg { font: 12px Arial, 'Liberation Sans', Helvetica, sans-serif; fill: #1c3144 }
  .paper { fill: #fcfaf4 }
  .loop { fill: #8cc3cc; fill-opacity: 0.26; fill-rule: evenodd }
  .loop.failing { fill: #ee8270; fill-opacity: 0.32 }
  .run { fill: none; stroke: #35526b; stroke-width: 1.8; stroke-linecap: round }
  .run.dangling { stroke: #7a7568; stroke-dasharray: 2 6; stroke-width: 2.2 }
  .run.suspect { stroke: #6b3a00; stroke-width: 2.6 }
  .glow { fill: none; stroke: #ffc53d; stroke-width: 12; stroke-linecap: round }
  .arrow { fill: #35526b }
  .arrow.dangling { fill: #7a7568 }
  .arrow.suspect { fill: #6b3a00 }
  .mark { fill: #1c3144; stroke: #fcfaf4; stroke-width: 2 }
</style>
