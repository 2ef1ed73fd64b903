// What the pairing's score and the processional's sheet music both draw, round their staves.
import ../engraving/pieces { Staff }
import ../engraving/room
import ../engraving/symbols { Symbol, staff_reach }
import ../engraving/systems { System }
import ../matching/pairing { Pairing, Side }
import ../state/couple
import ../state/player

pub view Titles(pairing: Pairing) {
  <h3><Title side={pairing.side_on(:flute)}/> " & " <Title side={pairing.side_on(:strings)}/></h3>
}

view Title(side: Side) {
  title = couple.family(side).title

  <span class="side-{side.name}">
    if title.is_blank() { {couple.name_of(side)} } else { {title} }
  </span>
}

// Joins two staves, whose middle lines are at these heights.
pub view Brace(upper_y: F64, lower_y: F64) {
  <path class="brace" d="M1 {upper_y - staff_reach}V{lower_y + staff_reach}"/>
}

pub view Playhead(system: System, height: F64) {
  if system.from <= player.tick < system.to {
    <path class="playhead" d="M{system.x_at(player.place)} 6V{height - 6.0}"/>
  }
}

// One family's staff and notes, in its color. Heights within it are measured from its middle line,
// which is at `y`.
pub view Voice(side: Side, y: F64, children: view()) {
  <g class="voice side-{side.name}" transform="translate(0 {y})">children()</g>
}

pub view InstrumentLabel(side: Side, text: Str, x: F64, y: F64) {
  <text class="instrument side-{side.name}" x={x} y={y}>{text}</text>
}

// A gold ring round an altered note, whose pitch `was` another. Its title covers its children too.
pub view Ring(staff: Staff, symbol: Symbol, was: Int, children: view()) {
  number = symbol.piece.note.index + 1

  <g class="mark" data-note={number}>
    <title>"Note {number} was {staff.key.name_of(was)}"</title>
    <circle cx={symbol.x} cy={symbol.y} r={room.ring_radius}/>
    children()
  </g>
}

pub view Legend(children: view(), ...p) {<p class="legend" ...>children()</p>}
