/* On paper. These sizes fit within the margins of both A4 and US Letter. */
@page { size: portrait; margin: 10mm }
.printout { display: none }

@media print {
  :root, body { background: #fff }
  .studio, .toasts { display: none }

  .printout {
    display: block;
    width: 186mm;
    margin: 0 auto;
    color: #000;
    background: none;
    print-color-adjust: exact;
  }
}

.guide h1 { margin: 0; font-size: 20pt }
.guide p, .guide li { margin: 0; font-size: 10pt }
.guide svg { display: block; width: 145mm; margin: 3mm auto }
.guide .key { margin: 0 0 5mm; gap: 1mm }
.guide .chip { width: 9mm; height: 5mm; padding: 0; border: 0.2mm solid #000; border-radius: 1mm }
.sheet { break-before: page; break-inside: avoid }

.sheet header {
  display: flex;
  align-items: center;
  justify-content: space-between;
  gap: 4mm;
  height: 12mm;
}

.sheet h2 { margin: 0; font: 600 10pt/1.2 var(--font-sans); letter-spacing: 0 }
.sheet svg { display: block; max-width: none; outline: 0.25mm solid #888 }

.ruler {
  flex: none;
  box-sizing: border-box;
  width: 50mm;
  border: solid #000;
  border-width: 0 0.3mm 0.3mm;
  font-size: 8pt;
  text-align: center;
}
