// A pairing's score, with the flute above the strings, and its altered notes and clashes marked.
import ../engraving/glyphs
import ../engraving/pieces { Clef, Staff }
import ../engraving/room
import ../engraving/symbols { Ghost }
import ../engraving/systems { System }
import ../matching/clashes { Meeting }
import ../matching/pairing { Instrument, Pairing, Side }
import ../music/tune { beats_text }
import ../state/player
import ./score_parts { Brace, InstrumentLabel, Legend, Playhead, Ring, Titles, Voice }
import ./staff { Ledgers, NoteSymbol, StaffLines }

// The room between the staves, where clashes are shown.
const clash_band = 14.0

// The most room that a staff's label takes.
const label_width = 140.0
const label_height = 10.0

fn staff_for(pairing: Pairing, instrument: Instrument) -> Staff {
  Staff.of(pairing.part_on(instrument), Clef.of(instrument), pairing.key)
}

pub view Score(pairing: Pairing, width: F64) {
  live lines = systems.lay_out(Instrument.all.map(it => staff_for(pairing, it)), width)

  <div class="score">
    <Titles pairing={pairing}/>
    for index, system in @lines {
      <ScoreLine pairing={pairing} system={system} number={index + 1}/>
    }
    <Legend>
      "A gold ring marks an altered note, and the gray note before it is the one that was given up. "
      "A bolt marks a clash that’s left, with its cost."
    </Legend>
  </div>
}

view ScoreLine(pairing: Pairing, system: System, number: Int) {
  (flute, strings) = (staff_for(pairing, :flute), staff_for(pairing, :strings))
  (upper, lower) = (symbols.uniform_height(flute), symbols.uniform_height(strings))
  label_rise = if system.from == 0 { label_rise_for(strings, system) } else { 0.0 }
  band_top = upper.above + upper.below
  lower_y = band_top + clash_band + max(lower.above, label_rise + label_height)
  bottom = lower_y + lower.below

  <svg viewBox="0 0 {system.right} {bottom}" role="img" aria-label="Score, line {number}">
    <Brace upper_y={upper.above} lower_y={lower_y}/>
    if not player.heard.is_empty() { <Playhead system={system} height={bottom}/> }
    for clash in pairing.clashes() {
      if not (system.from <= clash.time < system.to) { continue }
      <Clash clash={clash} x={system.x_at(F64(clash.time))} y={band_top + clash_band / 2.0}/>
    }
    if system.from == 0 {
      <EntryLabel pairing={pairing} instrument={:flute} y={0.0}/>
      <EntryLabel pairing={pairing} instrument={:strings} y={lower_y - label_rise}/>
    }
    <Notes staff={flute} side={pairing.side_on(:flute)} system={system} y={upper.above}/>
    <Notes staff={strings} side={pairing.side_on(:strings)} system={system} y={lower_y}/>
  </svg>
}

// A label between two staves has to be as close to its own as the notes under it allow.
fn label_rise_for(staff: Staff, system: System) -> F64 {
  under_label = symbols.place(staff, system).filter(symbol => symbol.x < label_width)
  symbols.snug_height(under_label).above + 8.0
}

view EntryLabel(pairing: Pairing, instrument: Instrument, y: F64) {
  start = pairing.part_on(instrument).placement.start
  wait = if start == 0 { "" } else { ", after {beats_text(start)}" }

  <InstrumentLabel
    side={pairing.side_on(instrument)}
    text="{instrument.title}{wait}"
    x={5.0}
    y={y}
  />
}

view Notes(staff: Staff, side: Side, system: System, y: F64) {
  <Voice side={side} y={y}>
    <StaffLines staff={staff} system={system}/>
    for symbol in symbols.place(staff, system) key symbol.piece.start {
      if symbol.ghost is some(ghost) {
        <Ring staff={staff} symbol={symbol} was={ghost.pitch}><GhostNote ghost={ghost}/></Ring>
      }
      <NoteSymbol symbol={symbol} system={system} is_heard={player.heard.has(side)}/>
    }
  </Voice>
}

view GhostNote(ghost: Ghost) {
  <g class="given-up">
    <path
      class="head"
      transform="translate({ghost.x} {ghost.y}) scale({room.ghost_scale})"
      d={glyphs.filled_head}
    />
    <Ledgers x={ghost.x} y={ghost.y} reach={room.ghost_ledger_reach}/>
    if ghost.accidental is some(semitones) {
      x = ghost.x - room.ghost_accidental_offset
      <path
        class="accidental"
        transform="translate({x} {ghost.y}) scale({room.ghost_scale})"
        d={glyphs.accidental(semitones)}
      />
    }
  </g>
}

view Clash(clash: Meeting, x: F64, y: F64) {
  <g class="clash" transform="translate({x} {y})">
    <title>"A {clash.interval().title} on a strong beat"</title>
    <path d="M1-9L-4 1H-.5L-2 9L4-2H.5Z"/>
    <text x="6" y="4">"{clash.points()}"</text>
  </g>
}
