// Draws a staff and its notes, for the editor, the pairing's score and the processional's sheet
// music.
import ../engraving/glyphs
import ../engraving/pieces { Staff }
import ../engraving/room
import ../engraving/symbols { Symbol, step_height }
import ../engraving/systems { System }
import ../state/player

// Where each sharp or flat of a key signature goes, in steps above a treble staff's middle line.
const sharp_steps = [4, 1, 5, 2, -1, 3]
const flat_steps = [0, 3, -1, 2, -2, 1]

pub view StaffLines(staff: Staff, system: System) {
  <g class="lines" aria-hidden="true">
    for line in -2..=2 { <path d="M0 {F64(2 * line) * step_height}H{system.right}"/> }
    for column in system.columns {
      is_bar = staff.has_bar_line(column.time) or column.time == staff.end
      if is_bar and column.time > system.from { <path class="bar" d="M{column.edge} -16v32"/> }
    }
    if system.to == staff.end and not staff.is_final {
      inset = room.double_bar_width - 0.5
      <path class="bar" d="M{system.right - inset} -16v32M{system.right - 0.5} -16v32"/>
    } else if system.to == staff.end {
      <path class="bar final" d="M{system.right - 1.5} -16v32"/>
    } else if staff.has_bar_line(system.to) {
      <path class="bar" d="M{system.right - 0.5} -16v32"/>
    }
  </g>
  <Signatures staff={staff} has_meter={system.from == 0 and staff.has_meter}/>
  if staff.repeat_until is some(sign) {
    if system.from == 0 {
      <RepeatSign x={system.edge_at(0) - room.repeat_room + 3.0} way={1.0}/>
    }
    if system.from < sign <= system.to { <RepeatSign x={system.edge_at(sign)} way={-1.0}/> }
  }
}

// `way` is 1 if its dots are on the right, and -1 if they're on the left.
view RepeatSign(x: F64, way: F64) {
  <g class="ink repeat" transform="translate({x} 0) scale({way} 1)" aria-hidden="true">
    <path d="M0-16h3v32h-3ZM5-16h1v32h-1Z"/>
    <circle cx="9.5" cy="-4" r="1.7"/>
    <circle cx="9.5" cy="4" r="1.7"/>
  </g>
}

view Signatures(staff: Staff, has_meter: Bool) {
  sharps = staff.key.sharps

  <g class="ink" aria-hidden="true">
    <path class="clef" transform="translate(14 0)" d={glyphs.clef_line(staff.clef)}/>
    <path transform="translate(14 0)" d={glyphs.clef_fill(staff.clef)}/>
    for i in 0..sharps.abs() {
      step = (if sharps > 0 { sharp_steps } else { flat_steps })[i]
      x = systems.signature_left + systems.signature_spacing * F64(i)
      y = F64((if staff.clef == :bass { 2 } else { 0 }) - step) * step_height
      <path class="sign" transform="translate({x} {y})" d={glyphs.accidental(sharps.clamp(-1, 1))}/>
    }
    if has_meter {
      x = systems.signature_right(staff.key) + 5.0
      <text class="meter" x={x} y="-1.5">"{staff.signature.count()}"</text>
      <text class="meter" x={x} y="14.5">"{staff.signature.unit()}"</text>
    }
  </g>
}

// `is_heard` says that its staff is being played, so the note lights up when its time comes.
pub view NoteSymbol(symbol: Symbol, system: System, is_heard: Bool) {
  (piece, x, y) = (symbol.piece, symbol.x, symbol.y)
  is_rest = piece.note.pitch is none

  // A silent bar has a whole rest in any meter, unless it's as long as two.
  value = if piece.silent_bars == 0 { piece.length } else if piece.length < 32 { 16 } else { 32 }

  <g class="ink" class.sounding={is_heard and 0 <= player.tick - piece.start < piece.length}>
    <Ledgers x={x} y={y} reach={room.ledger_reach}/>
    <path
      class={if is_rest { "rest" } else { "head" }}
      transform="translate({x} {y})"
      d={if is_rest { glyphs.rest(value) } else { glyphs.head(value) }}
    />
    if symbol.dot() is some((dot_x, dot_y)) {
      <circle class="dot" cx={dot_x} cy={dot_y} r={room.dot_radius}/>
    }
    if symbol.accidental is some(semitones) {
      <path
        transform="translate({x - room.accidental_offset} {y})"
        d={glyphs.accidental(semitones)}
      />
    }
    <StemAndBeams symbol={symbol}/>
    if not is_rest and not piece.is_last() { <Tie symbol={symbol} system={system}/> }
  </g>
}

// Joins a piece to the next one of its note, or runs to the end of the line if that comes first.
view Tie(symbol: Symbol, system: System) {
  (x, y, way) = (symbol.x, symbol.y, tie_direction(symbol))
  span = system.x_at(F64(symbol.piece.start + symbol.piece.length)) - x - 6.0

  <path class="tie" d="M{x + 3.0} {y + way * 6.0}q{span / 2.0} {way * 8.0} {span} 0"/>
}

// The other half of a tie that ran to the end of the line before, if there was one. Only the
// players' sheet music has this.
pub view TieTakenUp(symbol: Symbol, system: System) {
  if symbol.piece.start != system.from or symbol.piece.is_first() { return }

  (x, y, way) = (symbol.x, symbol.y, tie_direction(symbol))

  <path class="tie taken-up" d="M{x - 14.0} {y + way * 7.0}q6 {way * 4.0} 11 {-way}"/>
}

// A tie curves away from the middle line. This is 1 for down, and -1 for up.
fn tie_direction(symbol: Symbol) -> F64 {
  if symbol.y > 0.0 { 1.0 } else { -1.0 }
}

// Two or more silent bars, as one rest under their number.
pub view LongRest(symbol: Symbol, system: System) {
  reach = symbol.x - system.edge_at(symbol.piece.start) - 10.0

  <g class="ink long-rest" transform="translate({symbol.x} 0)">
    <path d="M{-reach} -3H{reach}v6H{-reach}ZM{-reach} -8h-1v16h1ZM{reach} -8h1v16h-1Z"/>
    <text class="length" y="-20">"{symbol.piece.silent_bars}"</text>
  </g>
}

// The short lines that carry the staff out to a note.
pub view Ledgers(x: F64, y: F64, reach: F64) {
  for i, line in symbols.ledger_lines(y) key i {
    <path class="ledger" d="M{x - reach} {line}H{x + reach}"/>
  }
}

view StemAndBeams(symbol: Symbol) {
  stem = symbol.stem else return

  <path class="stem" d="M{stem.x} {symbol.y + stem.direction}V{stem.tip}"/>
  for flag in 0..stem.flags {
    y = stem.tip - stem.direction * F64(5 * flag)
    <path transform="translate({stem.x} {y}) scale(1 {-stem.direction})" d={glyphs.flag}/>
  }
  for i, beam in symbol.beams key i {
    <path class="beam" d="M{beam.x1} {beam.y1}L{beam.x2} {beam.y2}"/>
  }
}
