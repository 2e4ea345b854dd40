<style>
  body { font: 10pt sans-serif; max-width: 190mm; margin: 0 auto; print-color-adjust: exact }
  h1 { font-size: 15pt }
  h2 { font-size: 12pt; break-after: avoid }
  figure { margin: 0; break-inside: avoid }
  svg { display: block; width: 100%; max-height: 190mm }
  .legend { font-size: 8.5pt }
  table { width: 100%; border-collapse: collapse }
  tr { break-inside: avoid }
  th, td { padding: 1mm 2mm; border-bottom: 0.2mm solid #999; text-align: left }
  td:nth-child(2), td:nth-child(6) { font-weight: bold }
</style>
