<style>
  .seed { font-size: 25px; fill: #fbf1d9 }
  .seed.home { fill: #ffd35e }
  .stem, .stalk { fill: none; stroke: #5d8a47; stroke-width: 1.7; stroke-linecap: round }
  .stalk { stroke: #3f7350; stroke-width: 2.2 }
  .twine { stroke: #dccca6; stroke-width: 1 }
  .twine.home { stroke: #e2b34c; stroke-dasharray: 6 4 }
</style>
