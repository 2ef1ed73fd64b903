// Places each piece on its staff, with its accidental, stem and beams. Heights are measured down
// from the middle line.
import ../music/key { Key }
import ./pieces { Piece, Staff }
import ./room
import ./slots
import ./systems { System }

// The height from a line to the next space.
pub const step_height = 4.0

// The height from a staff's middle line to its outer ones.
pub const staff_reach = 4.0 * step_height

const stem_length = 26.0
const head_radius = 4.5
const beam_gap = 6.0

pub data Line { x1: F64, y1: F64, x2: F64, y2: F64 }

// `direction` is -1 for a stem that points up, and 1 for one that points down.
pub data Stem { x: F64, tip: F64, direction: F64, flags: Int }

// The note that a repair gave up, which is drawn in gray before the new one.
pub data Ghost { pitch: Int, x: F64, y: F64, accidental: Int? }

pub data Symbol {
  piece: Piece,
  x: F64,
  y: F64,
  accidental: Int? = none,
  ghost: Ghost? = none,
  stem: Stem? = none,
  beams: List<Line> = [],
}

// A dot always goes in a space, and outside its note's ring.
pub fn Symbol.dot(self) -> (F64, F64)? {
  if not @piece.is_dotted() { return none }
  offset = if @piece.mark() is none { room.dot_offset } else { room.ringed_dot_offset }
  (@x + offset, (@y / 8.0).ceil() * 8.0 - step_height)
}

fn y_of(staff: Staff, pitch: Int) -> F64 {
  F64(staff.clef.middle - staff.key.spell(pitch).step) * step_height
}

// Distances from the middle line.
pub data Height { above: F64, below: F64 }

// One height for all of a staff's lines, so that they're evenly spaced. It's reckoned from the
// highest and lowest notes before anything is placed, and always has room for a clef and a stem.
pub fn uniform_height(staff: Staff) -> Height {
  (margin, least) = (14.0, 36.0)
  heads = staff.notes.filter_map(note => note.pitch.map(pitch => y_of(staff, pitch)))
  Height {
    above: max(margin - (heads.min() else 0.0), least),
    below: max(margin + (heads.max() else 0.0), least),
  }
}

// The height that just holds the staff's five lines and these symbols, with their stems and rings.
pub fn snug_height(placed: [Symbol]) -> Height {
  margin = 12.0
  var above = staff_reach, below = staff_reach
  for symbol in placed {
    tip = symbol.stem?.tip else 0.0
    above = max(above, max(margin - symbol.y, -tip))
    below = max(below, max(margin + symbol.y, tip))
  }

  Height { above, below }
}

pub fn place(staff: Staff, system: System) -> List<Symbol> {
  var placed = place_heads(staff, system), from = 0
  while from < placed.size {
    var to = from + 1
    while to < placed.size and share_a_beam(staff, placed[from].piece, placed[to].piece) { to += 1 }
    piece = placed[from].piece
    if piece.note.pitch is not none and piece.length < 16 { add_stems(edit placed[from..to]) }
    from = to
  }

  placed
}

fn place_heads(staff: Staff, system: System) -> List<Symbol> {
  var signs = Signs.carried_into(staff, system), placed = List<Symbol>()
  for piece in staff.pieces(system.from, system.to) {
    if staff.has_bar_line(piece.start) { signs = Signs {} }
    var symbol = Symbol { piece, x: system.x_at(F64(piece.start)), y: 0.0 }
    if piece.silent_bars > 0 {
      end = piece.start + piece.length
      right = system.edge_at(end) - slots.repeat_room_at(staff, end)
      symbol.x = (system.edge_at(piece.start) + right) / 2.0
    }

    if piece.note.pitch is some(pitch) {
      symbol.y = y_of(staff, pitch)
      if staff.given_up(piece) is some(was) {
        symbol.ghost = place_ghost(staff, was, symbol.x, edit signs)
      }

      if piece.is_first() { symbol.accidental = signs.write(staff.key, pitch) }
      if symbol.accidental is not none and edit symbol.ghost is some(ghost) {
        ghost.x -= room.ghost_setback
      }
    }

    placed.push(symbol)
  }

  placed
}

// Only some players would let a gray accidental count for the rest of the bar.
fn place_ghost(staff: Staff, pitch: Int, note_x: F64, edit signs: Signs) -> Ghost {
  accidental = signs.write(staff.key, pitch)
  if accidental is not none { signs.put_in_doubt(staff.key, pitch) }
  Ghost { pitch, x: note_x - room.ghost_offset, y: y_of(staff, pitch), accidental }
}

// An accidental lasts to the end of its bar. This has those in force, by step. One is none if
// players could disagree about it, so that the next note there gets a sign whatever it is.
type Signs { in_force: Map<Int, Int?> = Map() }

// A line may begin in the middle of a bar, and only some players carry accidentals over the break.
fn Signs.carried_into(staff: Staff, system: System) -> Signs {
  var signs = Signs {}
  for piece in staff.pieces(staff.bar_start(system.from), system.from) {
    for drawn in [staff.given_up(piece), piece.note.pitch] {
      if drawn is some(pitch) and not staff.key.has(pitch) { signs.put_in_doubt(staff.key, pitch) }
    }
  }

  signs
}

fn Signs.put_in_doubt(edit self, key: Key, pitch: Int) { @in_force[key.spell(pitch).step] = none }

// Returns the accidental that the next note needs, if any.
fn Signs.write(edit self, key: Key, pitch: Int) -> Int? {
  spelling = key.spell(pitch)
  edit expected = @in_force.get_or_insert(spelling.step, key.accidental_at(spelling.step))
  if expected == spelling.accidental { return none }
  expected = spelling.accidental
  spelling.accidental
}

// An eighth note has one flag or beam, and a sixteenth has two.
fn tails(piece: Piece) -> Int {
  if piece.note.pitch is none or piece.length >= 4 { 0 } else if piece.length >= 2 { 1 } else { 2 }
}

fn share_a_beam(staff: Staff, a: Piece, b: Piece) -> Bool {
  (span, origin) = (staff.signature.beam(), staff.downbeat)
  tails(a) > 0
    and tails(b) > 0
    and (a.start - origin).floor_div(span) == (b.start - origin).floor_div(span)
}

// The group is one note, or several under a beam that slopes gently the way that they go.
fn add_stems(edit group: [Symbol]) {
  direction = if group.sum(symbol => symbol.y) > 0.0 { -1.0 } else { 1.0 }
  (left, right) = (group[0].x, group[group.size - 1].x)
  slope = (group[group.size - 1].y - group[0].y).clamp(-4.0, 4.0) / max(right - left, 1.0)
  reaches = group.map(symbol => (symbol.y - slope * (symbol.x - left)) * direction)
  first_tip = max((reaches.max() else 0.0) + stem_length, 0.0) * direction
  is_alone = group.size == 1
  for edit symbol in group {
    symbol.stem = Stem {
      x: symbol.x - direction * head_radius,
      tip: first_tip + slope * (symbol.x - left),
      direction,
      flags: if is_alone { tails(symbol.piece) } else { 0 },
    }
  }

  if not is_alone {
    for at in 0..group.size { group[at].beams = beams_from(group, at, slope) }
  }
}

// Each beam runs on to the next note. One that no neighbor shares is a stub.
fn beams_from(group: [Symbol], at: Int, slope: F64) -> List<Line> {
  stem = group[at].stem else return []
  is_last = at + 1 == group.size
  var beams = List<Line>()
  for level in 0..tails(group[at].piece) {
    goes_on = not is_last and tails(group[at + 1].piece) > level
    if not goes_on and at > 0 and tails(group[at - 1].piece) > level { continue }
    run = if goes_on { group[at + 1].x - group[at].x } else if is_last { -7.0 } else { 7.0 }
    y = stem.tip - stem.direction * (beam_gap * F64(level) + 1.5)
    beams.push(Line { x1: stem.x, y1: y, x2: stem.x + run, y2: y + slope * run })
  }

  beams
}

// The heights of the short lines that a note needs when it's outside the staff.
pub fn ledger_lines(y: F64) -> List<F64> {
  count = (y.abs() / (2.0 * step_height) - 2.0).floor().to_int_clamped(0, 20)
  side = if y < 0.0 { -1.0 } else { 1.0 }
  List.filled_by(count, i => side * 2.0 * step_height * F64(i + 3))
}
