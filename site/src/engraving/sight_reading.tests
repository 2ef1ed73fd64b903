// Reads pitches off a staff as a musician would, from the heights and the signs alone. It mustn't
// call the code that spells a pitch or chooses its accidental.
import ./pieces { Staff }
import ./symbols { Symbol }

// Players differ on whether an accidental outlasts a line that ends in the middle of its bar, and
// on whether a gray note's counts for the notes after it.
pub data Habits { forgets_at_line_end: Bool, heeds_gray_signs: Bool }

// The pitch of each note that's struck, after that of its gray note if it has one.
pub fn pitches_on(staff: Staff, lines: [List<Symbol>], habits: Habits) -> List<Int> {
  var pitches = List<Int>(), signs = Map<Int, Int>()
  for line in lines {
    if habits.forgets_at_line_end { signs.clear() }
    for symbol in line {
      if staff.has_bar_line(symbol.piece.start) { signs.clear() }
      if symbol.piece.note.pitch is none or not symbol.piece.is_first() { continue }
      if symbol.ghost is some(ghost) {
        white = white_key_at(staff, ghost.y)
        pitches.push(
          white + (ghost.accidental else signs.get(white) else in_signature(staff, white))
        )
        if habits.heeds_gray_signs and ghost.accidental is some(sign) { signs[white] = sign }
      }

      natural = white_key_at(staff, symbol.y)
      if symbol.accidental is some(sign) { signs[natural] = sign }
      pitches.push(natural + (signs.get(natural) else in_signature(staff, natural)))
    }
  }

  pitches
}

// The middle line is B4 in the treble, and D3 in the bass.
fn white_key_at(staff: Staff, y: F64) -> Int {
  steps_down = (y / 4.0).to_int() else panic("a height is finite")
  above_middle_c = (if staff.clef == :treble { 6 } else { -6 }) - steps_down
  60 + 12 * above_middle_c.floor_div(7) + [0, 2, 4, 5, 7, 9, 11][above_middle_c.floor_mod(7)]
}

// F, C, G, D, A, E and B. The flats come in the opposite order.
const order_of_sharps = [5, 0, 7, 2, 9, 4, 11]

fn in_signature(staff: Staff, natural: Int) -> Int {
  place = order_of_sharps.find(natural.floor_mod(12)) else panic("it's a white key")
  if place < staff.key.sharps { 1 } else if 6 - place < -staff.key.sharps { -1 } else { 0 }
}
