// Works out the least room that music needs. There's a slot for each time at which a piece begins
// on any staff, so that what's heard together is drawn together.
import ./pieces { Piece, Staff }
import ./room { After, Before }

// `before` is the room up to its note heads, and `after` is the room from there on.
pub data Slot { time: Int, before: F64, after: F64 }

pub fn Slot.width(self) -> F64 { @before + @after }

pub fn width_of(slots: [Slot]) -> F64 { slots.sum(slot => slot.width()) }

pub fn between(staves: [Staff], from: Int, to: Int) -> List<Slot> {
  found = onsets(staves, from, to)
  List.filled_by(found.size, at => {
    (onset, next) = (found[at], found.get(at + 1)?.time else to)
    Slot {
      time: onset.time,
      before: bar_line_room_at(staves, onset.time) + onset.room_before,
      after: max(room_for_time(next - onset.time), room_for_dots(onset.dotted, next, staves))
        + repeat_room_at(staves[0], next),
    }
  })
}

// What the pieces that begin at one time need: the most room before any of them, and their dots.
type Onset { time: Int, room_before: F64 = 0.0, dotted: List<Piece> = [] }

fn onsets(staves: [Staff], from: Int, to: Int) -> List<Onset> {
  var found = Map<Int, Onset>()
  for staff in staves {
    for piece in staff.pieces(from, to) {
      edit onset = found.get_or_insert(piece.start, Onset { time: piece.start })
      onset.room_before = max(onset.room_before, drawn_before(piece, staff).room)
      if piece.is_dotted() { onset.dotted.push(piece) }
    }
  }

  found.values().sorted_by(onset => onset.time)
}

fn bar_line_room_at(staves: [Staff], time: Int) -> F64 {
  if staves.any(staff => staff.has_bar_line(time)) { room.bar_line_room } else { 0.0 }
}

// The room that a closing repeat sign takes from the bar that ends at a time.
pub fn repeat_room_at(staff: Staff, time: Int) -> F64 {
  if staff.repeat_until == time { room.repeat_room } else { 0.0 }
}

// A rest of many bars gets the room of this many ticks, at most.
const longest_spaced = 128

// A longer note gets more room, though not in proportion.
fn room_for_time(ticks: Int) -> F64 { 3.0 + 5.0 * F64(min(ticks, longest_spaced)).sqrt() }

// A piece that lasts beyond `next` has the following slots for its dot too, so it's left out.
fn room_for_dots(dotted: [Piece], next: Int, staves: [Staff]) -> F64 {
  ending = dotted.filter(piece => piece.start + piece.length <= next)
  ending.map(piece => drawn_after(piece, staves).room).max() else 0.0
}

fn drawn_after(dotted: Piece, staves: [Staff]) -> After {
  if dotted.mark() is not none { return :ringed_dot }
  if staves.any(staff => staff.end == dotted.start + dotted.length) { :last_dot } else { :dot }
}

fn drawn_before(piece: Piece, staff: Staff) -> Before {
  has_sign = piece.note.pitch is some(pitch) and may_need_sign(staff, pitch, piece.start)
  if staff.given_up(piece) is some(was) {
    either_has_sign = has_sign or may_need_sign(staff, was, piece.start)
    return if either_has_sign { :accidental_ghost } else { :ghost }
  }

  if has_sign { :accidental } else if piece.mark() is not none { :ring } else { :ledger_lines }
}

// Which notes get an accidental depends on where the lines break, so this allows for any that
// could: a stray, or a note that follows one on the same line or space, in the same bar.
fn may_need_sign(staff: Staff, pitch: Int, time: Int) -> Bool {
  if not staff.key.has(pitch) { return true }
  (step, bar_start) = (staff.key.spell(pitch).step, staff.bar_start(time))
  staff.notes
    .filter(note => note.start < time and bar_start < note.start + note.length)
    .flat_map(note => [note.altered_from, note.pitch].filter_map(drawn => drawn))
    .any(earlier => not staff.key.has(earlier) and staff.key.spell(earlier).step == step)
}
