<style>
  @page { margin: 8mm }
  body { font: 10pt sans-serif; width: 190mm; margin: 0 auto }
  .overview { display: block; width: 100%; max-height: 120mm }
  .hard { color: #d70000 }
  .strips { columns: 3; padding: 0; list-style: none }
  section { break-before: page; break-inside: avoid }
  section p { margin: 2mm 0; overflow: hidden; white-space: nowrap; text-overflow: ellipsis }
  section svg { display: block; outline: 0.2mm solid #888; outline-offset: -0.1mm }
  .template { fill-opacity: 0.35; stroke-width: 0.2 }
  .caption { font-size: 3.5px }
</style>
