// Breaks music into systems, which are its lines, and spaces the notes along each.
import ../music/key { Key }
import ./pieces { Piece, Staff }
import ./room { repeat_room }
import ./slots { Slot }

// The room for what begins at one time. A bar line goes at `edge`, and the note heads at `x`.
pub data Column { key time: Int, edge: F64, x: F64 }

// It has the music from one time up to another, and its staves end at `right`.
pub data System { key from: Int, to: Int, columns: List<Column>, right: F64 }

pub const signature_left = 35.0
pub const signature_spacing = 7.0
const meter_room = 16.0

// Where the clef and the key signature end.
pub fn signature_right(key: Key) -> F64 {
  signature_left + signature_spacing * F64(key.sharps.abs())
}

// The first system may have a time signature and a repeat sign too.
fn music_left(staves: [Staff], from: Int) -> F64 {
  meter = if from == 0 and staves[0].has_meter { meter_room } else { 0.0 }
  repeat = if from == 0 and staves[0].repeat_until is not none { repeat_room } else { 0.0 }
  signature_right(staves[0].key) + meter + repeat
}

// If it `is_ragged`, a line with little on it ends where its music does.
pub fn lay_out(staves: [Staff], width: F64, is_ragged: Bool = false) -> List<System> {
  end = staves.map(staff => staff.end).max() else panic("there's always a staff")
  if end == 0 {
    return [System { from: 0, to: 0, columns: [], right: width }]
  }

  var found = List<System>(), from = 0
  while from < end {
    to = next_break(staves, from, end, width - music_left(staves, from))
    found.push(spread(staves, from, to, width, is_ragged))
    from = to
  }

  found
}

// A system's share of the music is planned to fill only this much of it, since the nearest bar line
// may come a little later.
const planned_fullness = 0.92

// A time at which a system could end. `miss` is how far its width would be from its even share.
type Break { time: Int, is_mid_bar: Bool, miss: F64 }

// Ends a system near its even share of what's left, so that the last isn't nearly empty. It breaks
// at a bar line, unless a single bar is too wide.
fn next_break(staves: [Staff], from: Int, end: Int, width: F64) -> Int {
  remaining = slots.between(staves, from, end)
  if slots.width_of(remaining) <= width or remaining.size == 1 { return end }
  ranked = breaks_in(remaining, staves, width).sorted_by(it => (it.is_mid_bar, it.miss))

  // A break may cut a note into pieces, which need more room than it did, so it's measured again.
  fitting = ranked.first_where(it => slots.width_of(slots.between(staves, from, it.time)) <= width)

  // If not even one slot fits, the system is squeezed.
  fitting?.time else ranked[0].time
}

// There's a break before each slot that begins within the width, and always one after the first.
fn breaks_in(remaining: [Slot], staves: [Staff], width: F64) -> List<Break> {
  total = slots.width_of(remaining)
  share = total / (total / (width * planned_fullness)).ceil()
  var breaks = List<Break>(), used = remaining[0].width()
  for slot in remaining[1..] {
    is_mid_bar = not staves.any(staff => staff.has_bar_line(slot.time))
    breaks.push(Break { time: slot.time, is_mid_bar, miss: (used - share).abs() })
    used += slot.width()
    if used > width { break }
  }

  breaks
}

// Slots are scaled up to fill a system, though not so far that a few notes look lost. Most of the
// extra room goes after each note.
const most_scale = 2.4
const most_scale_before = 1.3

fn spread(staves: [Staff], from: Int, to: Int, width: F64, is_ragged: Bool) -> System {
  within = slots.between(staves, from, to)
  var edge = music_left(staves, from), columns = List<Column>()
  scale = min((width - edge) / slots.width_of(within), most_scale)
  for slot in within {
    x = edge + slot.before * min(scale, most_scale_before)
    columns.push(Column { time: slot.time, edge, x })
    edge += slot.width() * scale
  }

  System { from, to, columns, right: if is_ragged { min(edge, width) } else { width } }
}

// Where a time is along the system. It may be between two notes.
pub fn System.x_at(self, time: F64) -> F64 {
  at = @columns.find_last_where(column => F64(column.time) <= time) else return 0.0
  column = @columns[at]
  next = @columns.get(at + 1) else Column { time: @to, edge: @right, x: @right }
  column.x + (next.x - column.x) * (time - F64(column.time)) / F64(next.time - column.time)
}

// Where the room for what begins at a time starts, which is where a bar line would go.
pub fn System.edge_at(self, time: Int) -> F64 {
  @columns.first_where(column => column.time >= time)?.edge else @right
}
