<style>
  @page { margin: 10mm; }
  body { margin: 0; font: 9.5pt/1.45 sans-serif; color: #222; }
  section {
    display: inline-block; vertical-align: top; box-sizing: border-box;
    width: 90mm; margin: 1mm; padding: 4mm; border: 0.2mm dashed #888;
    break-inside: avoid; overflow-wrap: anywhere;
  }
  h2 { margin: 0; font-size: 13pt; }
  p { margin: 0 0 1.5mm; }
  .hours { font-weight: bold; }
  svg { display: block; margin: 0 auto; }
  ul { margin: 1mm 0 2mm; padding: 0; font-size: 8pt; }
  ul li { display: inline-block; margin-right: 2mm; }
  ul svg { display: inline; vertical-align: middle; }
  ol { margin: 0; padding-left: 7mm; }
  ol li::marker { color: #c62828; font-weight: bold; }
</style>
