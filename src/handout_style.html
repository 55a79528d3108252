<style>
@page { margin: 14mm; }
body { max-width: 182mm; margin: 0 auto; color: #111; font: 10.5pt/1.35 Georgia, serif; }
svg text { font-family: Helvetica, Arial, sans-serif; }
section + section { break-before: page; }
h1 { margin: 6mm 0 2mm; border-bottom: 2px solid #14532d; color: #14532d; font-size: 20pt; }
h2 { margin: 0 0 2mm; font-size: 11pt; }
p, ol { margin: 1.5mm 0; }
ol { padding-left: 9mm; }
li::marker { font-weight: bold; }
.called { list-style: none; }
.called > b:first-child { display: inline-block; min-width: 8mm; margin-left: -9mm; }
.charts { display: flex; flex-wrap: wrap; gap: 7mm 6mm; margin-top: 4mm; }
figure { width: calc(50% - 3mm); margin: 0; break-inside: avoid; }
figure.wide { width: 100%; }
.floor { display: block; max-width: 100%; height: auto; max-height: 140mm; }
.front { color: #666; font-size: 8pt; }
.key { display: flex; flex-wrap: wrap; gap: 0 4mm; font-size: 9pt; }
.key svg { vertical-align: middle; }
.warning { color: #c4161c; }
</style>
