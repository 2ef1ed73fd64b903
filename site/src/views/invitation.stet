// The top of the page, where each family's opening notes flow along a ribbon into its ring.
import math { tau }
import ../engraving/glyphs
import ../matching/pairing { Side }
import ../state/couple
import ./transport { HearButton }

const ribbon_length = 468.0
const notes_shown = 10

pub view Invitation() {
  <header class="invitation">
    <svg viewBox="-510 -48 1020 84" preserveAspectRatio="xMidYMid slice" aria-hidden="true">
      <Ribbon side={:first} way={-1.0}/>
      <Ribbon side={:second} way={1.0}/>
      // This piece of the first ring is drawn again, so that the two are linked.
      <path class="ring side-first" d="M-15 -27A27 27 0 0 1 12 0"/>
    </svg>
    <h1>"Two Tunes Get Married"</h1>
    <p>
      "Bring a song from each family, and find how they can walk down the aisle together "
      "with the fewest changes to either."
    </p>
    <HearButton on.play={Window.scroll_to("processional")}/>
  </header>
}

// `way` is -1 for the left half, and 1 for the right.
view Ribbon(side: Side, way: F64) {
  pitches = couple.family(side).tune.pitches()
  middle = ((pitches.min() else 0) + (pitches.max() else 0)) / 2

  <g class="side-{side.name}">
    for line in -2..=2 {
      points = List.filled_by(41, i => point_on(way, F64(i) / 40.0, F64(line)))
      <polyline points={points.map(((x, y)) => "{x},{y}").join(" ")}/>
    }
    for i, pitch in pitches[..min(pitches.size, notes_shown)] key i {
      along = 0.575 + way * 0.075 * (F64(i) - 4.5)
      (x, y) = point_on(way, along, (F64(middle - pitch) / 3.5).clamp(-2.0, 2.0))
      <path transform="translate({x} {y})" d="{glyphs.filled_head}M3.9-1V-20H5V-1Z"/>
    }
    <circle class="ring" cx={15.0 * way} r="27"/>
  </g>
}

// `along` goes from 0 at the ring, where the lines are gathered, to 1 at the edge.
fn point_on(way: F64, along: F64, line: F64) -> (F64, F64) {
  spread = 8.0 * (min(along * 2.5, 1.0) * tau / 4.0).sin()
  (way * (42.0 + ribbon_length * along), 11.0 * way * (along * tau).sin() + line * spread)
}
