// A pairing in miniature, with a dash for each note.
import ../matching/pairing { Pairing, Side }

const width = 200.0

pub view Contour(pairing: Pairing) {
  scale = width / F64(pairing.end())
  pitches = pairing.first.pitches() + pairing.second.pitches()
  (some(lowest), some(highest)) = (pitches.min(), pitches.max()) else return

  <svg class="contour" viewBox="0 0 {width} 60" aria-hidden="true">
    for side in Side.all {
      <g class="side-{side.name}">
        for note in pairing.part(side).played() key note.index {
          y = 8.0 + 44.0 * F64(highest - (note.pitch else continue)) / F64(highest - lowest + 1)
          (x, length) = (F64(note.start) * scale, F64(note.length) * scale)
          if note.altered_from is not none { <circle cx={x + length / 2.0} cy={y} r="5.5"/> }
          <rect x={x} y={y - 1.5} width={length * 0.9} height="3" rx="1.2"/>
        }
      </g>
    }
  </svg>
}
