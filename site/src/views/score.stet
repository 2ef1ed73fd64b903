// A pairing's score, with the flute above the strings, and its altered notes and clashes marked.
import ../engraving/glyphs
import ../engraving/pieces { Clef, Staff }
import ../engraving/room
import ../engraving/symbols { Ghost, Height, Symbol }
import ../engraving/systems { System }
import ../matching/clashes { Meeting }
import ../matching/pairing { Instrument, Pairing, Side }
import ../music/tune { beats_text }
import ../state/couple
import ../state/player
import ./staff { Ledgers, NoteSymbol, StaffLines }

// The room between the staves, where clashes are shown.
const clash_band = 14.0

// The most room that a staff's label takes.
const label_width = 140.0
const label_height = 10.0

fn staff_for(pairing: Pairing, instrument: Instrument) -> Staff {
  Staff.of(pairing.part_on(instrument), Clef.of(instrument), pairing.key)
}

pub view Score(pairing: Pairing, width: F64) {
  live lines = systems.lay_out(Instrument.all.map(it => staff_for(pairing, it)), width)

  <div class="score">
    <Titles pairing={pairing}/>
    for index, system in @lines {
      <ScoreLine pairing={pairing} system={system} number={index + 1}/>
    }
    <p class="legend">
      "A gold ring marks an altered note, and the gray note before it is the one that was given up. "
      "A bolt marks a clash that’s left, with its cost."
    </p>
  </div>
}

pub view Titles(pairing: Pairing) {
  <h3><Title side={pairing.side_on(:flute)}/> " & " <Title side={pairing.side_on(:strings)}/></h3>
}

view Title(side: Side) {
  title = couple.family(side).title

  <span class="side-{side.name}">
    if title.is_blank() { {couple.name_of(side)} } else { {title} }
  </span>
}

view ScoreLine(pairing: Pairing, system: System, number: Int) {
  (upper, lower) = (pairing.side_on(:flute), pairing.side_on(:strings))
  Height { above: upper_y, below: below_upper } = symbols.uniform_height(staff_for(pairing, :flute))
  Height { above: above_lower, below: below_lower } = symbols.uniform_height(staff_for(pairing, :strings))
  label_rise = if system.from == 0 {
    label_rise_for(staff_for(pairing, :strings), system)
  } else {
    0.0
  }

  lower_y = upper_y + below_upper + clash_band + max(above_lower, label_rise + label_height)

  <svg
    viewBox="0 0 {system.right} {lower_y + below_lower}"
    role="img"
    aria-label="Score, line {number}"
  >
    <path class="brace" d="M1 {upper_y - 16.0}V{lower_y + 16.0}"/>
    if not player.heard.is_empty() {
      <Playhead system={system} height={lower_y + below_lower}/>
    }
    for clash in pairing.clashes() {
      if not (system.from <= clash.time < system.to) { continue }
      <Clash
        clash={clash}
        x={system.x_at(F64(clash.time))}
        y={upper_y + below_upper + clash_band / 2.0}
      />
    }
    if system.from == 0 {
      <Label pairing={pairing} side={upper} y={0.0}/>
      <Label pairing={pairing} side={lower} y={lower_y - label_rise}/>
    }
    <Voice staff={staff_for(pairing, :flute)} side={upper} system={system} y={upper_y}/>
    <Voice staff={staff_for(pairing, :strings)} side={lower} system={system} y={lower_y}/>
  </svg>
}

pub view Playhead(system: System, height: F64) {
  if system.from <= player.tick < system.to {
    <path class="playhead" d="M{system.x_at(player.place)} 6V{height - 6.0}"/>
  }
}

view Voice(staff: Staff, side: Side, system: System, y: F64) {
  <g class="voice side-{side.name}" transform="translate(0 {y})">
    <StaffLines staff={staff} system={system}/>
    for symbol in symbols.place(staff, system) key symbol.piece.start {
      if symbol.ghost is some(ghost) { <Mark staff={staff} symbol={symbol} ghost={ghost}/> }
      <NoteSymbol symbol={symbol} system={system} is_heard={player.heard.has(side)}/>
    }
  </g>
}

// A label between two staves has to be as close to its own as the notes under it allow.
fn label_rise_for(staff: Staff, system: System) -> F64 {
  under_label = symbols.place(staff, system).filter(symbol => symbol.x < label_width)
  symbols.snug_height(under_label).above + 8.0
}

view Label(pairing: Pairing, side: Side, y: F64) {
  name = pairing.instrument(side).title
  start = pairing.part(side).placement.start

  <text class="instrument side-{side.name}" x="5" y={y}>
    if start == 0 { {name} } else { "{name}, after {beats_text(start)}" }
  </text>
}

// A gold ring round an altered note, after a ghost of the note that it replaces.
view Mark(staff: Staff, symbol: Symbol, ghost: Ghost) {
  <g class="mark" data-note={symbol.piece.note.index + 1}>
    <title>"Note {symbol.piece.note.index + 1} was {staff.key.name_of(ghost.pitch)}"</title>
    <circle cx={symbol.x} cy={symbol.y} r={room.ring_radius}/>
    <g class="given-up">
      <path
        class="head"
        transform="translate({ghost.x} {ghost.y}) scale({room.ghost_scale})"
        d={glyphs.filled_head}
      />
      <Ledgers x={ghost.x} y={ghost.y} reach={room.ghost_ledger_reach}/>
      if ghost.accidental is some(semitones) {
        x = ghost.x - room.ghost_accidental_offset
        <path
          class="accidental"
          transform="translate({x} {ghost.y}) scale({room.ghost_scale})"
          d={glyphs.accidental(semitones)}
        />
      }
    </g>
  </g>
}

view Clash(clash: Meeting, x: F64, y: F64) {
  <g class="clash" transform="translate({x} {y})">
    <title>"A {clash.interval().title} on a strong beat"</title>
    <path d="M1-9L-4 1H-.5L-2 9L4-2H.5Z"/>
    <text x="6" y="4">"{clash.points()}"</text>
  </g>
}
