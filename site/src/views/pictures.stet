// Drawings that stand in for a seller's photos. Each takes the color that the buyer has picked.
import ../rules/barcodes
import ../rules/colors { Color }
import ../rules/draft { Picture }

pub view ProductPicture(picture: Picture, color: Color) {
  <svg
    class="product"
    viewBox="0 0 200 200"
    role="img"
    aria-label="A drawing of the product in {color.name}"
    style.color={color.css}
  >
    <ellipse class="shade" cx="100" cy="187" rx="62" ry="5"/>
    match picture {
      :box => <Parcel/>
      :fan => <Fan/>
      :shirt => <Shirt/>
      :kettle => <Kettle/>
    }
  </svg>
}

view Fan() {
  <rect x="93" y="100" width="14" height="72"/>
  <path d="M58 186q2-21 42-21t42 21z"/>
  for x in [86, 100, 114] { <circle class="metal" cx={x} cy="177" r="3.5"/> }
  <circle class="glass" cx="100" cy="78" r="66"/>
  <g class="blades">
    for angle in [0, 72, 144, 216, 288] {
      <path d="M100 78C76 56 76 22 102 20c24 0 26 30-2 58z" transform="rotate({angle} 100 78)"/>
    }
  </g>
  for angle in 0..180 by 15 {
    <path class="wire" d="M100 12v132" transform="rotate({angle} 100 78)"/>
  }
  <circle class="wire" cx="100" cy="78" r="42"/>
  <path fill-rule="evenodd" d="M100 9a69 69 0 1 0 .01 0zm0 5a64 64 0 1 0 .01 0z"/>
  <circle cx="100" cy="78" r="14"/>
  <circle class="metal" cx="100" cy="78" r="6"/>
}

view Shirt() {
  <path d="M76 26l-30 10-32 42 26 18 14-16v94q46 8 92 0V80l14 16 26-18-32-42-30-10q-24 8-48 0z"/>
  <path class="shade" d="M76 26q24 8 48 0-4 22-24 22T76 26zM132 176l14-2V80l-6-8z"/>
  <path
    class="wire"
    d="M70 28q6 26 30 26t30-26M46 36q10 20 8 44M154 36q-10 20-8 44M54 167q46 8 92 0"
  />
  <path class="wire" d="M112 72h20v18l-10 5-10-5z"/>
}

view Kettle() {
  <path d="M132 52h26q22 2 20 30l-6 54q-2 14-28 14v-12q14 0 15-8l6-48q1-16-12-17h-20z"/>
  <path d="M68 46q30-22 62 0z"/>
  <path d="M38 46h94l16 126H48l12-96z"/>
  <path class="shade" d="M120 46h12l16 126h-18z"/>
  <rect class="glass" x="90" y="76" width="14" height="72" rx="7"/>
  <rect class="metal" x="43" y="172" width="110" height="14" rx="5"/>
  <circle class="metal" cx="99" cy="30" r="6"/>
}

view Parcel() {
  <path d="M100 28l72 32v90l-72 35-72-35V60z"/>
  <path class="shade" d="M100 94l72-34v90l-72 35z"/>
  <path class="wire" d="M28 60l72 34 72-34M100 94v91"/>
  <path class="glass" d="M57 47l15-7 72 33v28l-15 7V80z"/>
}

pub view BarcodePicture(code: Int) {
  <svg class="bars" viewBox="-11 0 117 56" role="img" aria-label="Barcode {barcodes.write(code)}">
    for x, is_dark in barcodes.stripes(code) key x {
      if is_dark { <rect x={x} y="6" width="1" height="34"/> }
    }
    <text x="47.5" y="51">{barcodes.write(code)}</text>
  </svg>
}
