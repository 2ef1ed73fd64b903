// Breaks music into systems, which are its lines, and spaces the notes along each.
import ../music/key { Key }
import ./pieces { Piece, Staff }
import ./room { After, Before }

// The room for what begins at one time. A bar line goes at `edge`, and the note heads at `x`.
pub data Column { key time: Int, edge: F64, x: F64 }

// It has the music from one time up to another, and its staves end at `right`.
pub data System { key from: Int, to: Int, columns: List<Column>, right: F64 }

type Slot { time: Int, before: F64, after: F64 }

fn Slot.width(self) -> F64 { @before + @after }

pub const signature_left = 35.0
pub const signature_spacing = 7.0

// Where the clef and the key signature end.
pub fn signature_right(key: Key) -> F64 {
  signature_left + signature_spacing * F64(key.sharps.abs())
}

// The width of a repeat sign, with a gap beside it.
pub const repeat_room = 14.0

// The room that a closing repeat sign takes from the bar that ends at a time.
pub fn sign_room(staff: Staff, time: Int) -> F64 {
  if staff.repeat_until == time { repeat_room } else { 0.0 }
}

// The first system may have a time signature and a repeat sign too.
fn music_left(staves: [Staff], from: Int) -> F64 {
  meter = if from == 0 and staves[0].has_meter { 16.0 } else { 0.0 }
  repeat = if from == 0 and staves[0].repeat_until is not none { repeat_room } else { 0.0 }
  signature_right(staves[0].key) + meter + repeat
}

// If it `is_ragged`, a line with little on it ends where its music does.
pub fn lay_out(staves: [Staff], width: F64, is_ragged: Bool = false) -> List<System> {
  end = staves.map(staff => staff.end).max() else panic("there's always a staff")
  if end == 0 {
    return [System { from: 0, to: 0, columns: [], right: width }]
  }

  var found = List<System>(), from = 0
  while from < end {
    to = next_break(staves, from, end, width - music_left(staves, from))
    found.push(spread(staves, from, to, width, is_ragged))
    from = to
  }

  found
}

// Ends a system near its even share of what's left, so that the last isn't nearly empty. It breaks
// at a bar line, unless a single bar is too wide.
fn next_break(staves: [Staff], from: Int, end: Int, room: F64) -> Int {
  remaining = slots(staves, from, end)
  total = remaining.sum(slot => slot.width())
  if total <= room { return end }

  share = total / (total / (room * 0.92)).ceil()
  var breaks = List<(Int, F64)>(), used = 0.0
  for slot in remaining {
    if used > room and not breaks.is_empty() { break }
    if slot.time > from { breaks.push((slot.time, (used - share).abs())) }
    used += slot.width()
  }

  // A break may cut a note into pieces, which need more room than it did.
  breaks.sort_by(((time, miss)) => (not staves.any(staff => staff.has_bar_line(time)), miss))
  fitting =
    breaks.first_where(((time, _)) => slots(staves, from, time).sum(slot => slot.width()) <= room)
  fitting?.0 else breaks.first()?.0 else end
}

// A rest of many bars gets the room of this many ticks, at most.
const longest_spaced = 128

fn slots(staves: [Staff], from: Int, to: Int) -> List<Slot> {
  needs = staves.flat_map(staff => staff.pieces(from, to).map(it => (it, before(it, staff).room)))
  var leads = Map<Int, F64>(), dotted = List<Piece>()
  for (piece, room) in needs.sorted_by(((piece, _)) => piece.start) {
    edit lead = leads.get_or_insert(piece.start, 0.0)
    lead = max(lead, room)
    if piece.is_dotted() { dotted.push(piece) }
  }

  times = leads.keys() + [to]
  var found = List<Slot>()
  for time, lead in leads {
    gap = if staves.any(staff => staff.has_bar_line(time)) { 4.0 } else { 0.0 }
    next = times[found.size + 1]
    within = dotted.filter(piece => piece.start == time and piece.start + piece.length <= next)
    least = within.map(piece => after(piece, staves).room).max() else 0.0
    usual = 3.0 + 5.0 * F64(min(next - time, longest_spaced)).sqrt()
    found.push(Slot {
      time,
      before: gap + lead,
      after: max(usual, least) + sign_room(staves[0], next),
    })
  }

  found
}

fn after(dotted: Piece, staves: [Staff]) -> After {
  if dotted.mark() is not none { return :ringed_dot }
  if staves.any(staff => staff.end == dotted.start + dotted.length) { :last_dot } else { :dot }
}

fn before(piece: Piece, staff: Staff) -> Before {
  has_sign = piece.note.pitch is some(pitch) and may_need_sign(staff, pitch, piece.start)
  if staff.given_up(piece) is some(was) {
    return if has_sign or may_need_sign(staff, was, piece.start) {
      :accidental_ghost
    } else {
      :ghost
    }
  }

  if has_sign { :accidental } else if piece.mark() is not none { :ring } else { :ledger_lines }
}

// Which notes get an accidental depends on where the lines break, so this allows for any that
// could: a stray, or a note that follows one on the same line or space, in the same bar.
fn may_need_sign(staff: Staff, pitch: Int, time: Int) -> Bool {
  if not staff.key.has(pitch) { return true }
  (step, bar_start) = (staff.key.spell(pitch).step, staff.bar_start(time))
  staff.notes
    .filter(note => note.start < time and bar_start < note.start + note.length)
    .flat_map(note => [note.altered_from, note.pitch].filter_map(drawn => drawn))
    .any(earlier => not staff.key.has(earlier) and staff.key.spell(earlier).step == step)
}

// Stretches the slots to fill the width, though not so far that a few notes look lost.
fn spread(staves: [Staff], from: Int, to: Int, width: F64, is_ragged: Bool) -> System {
  within = slots(staves, from, to)
  var edge = music_left(staves, from), columns = List<Column>()
  scale = min((width - edge) / within.sum(slot => slot.width()), 2.4)
  for slot in within {
    columns.push(Column { time: slot.time, edge, x: edge + slot.before * min(scale, 1.3) })
    edge += slot.width() * scale
  }

  System { from, to, columns, right: if is_ragged { min(edge, width) } else { width } }
}

// Where a time is along the system. It may be between two notes.
pub fn System.x_at(self, time: F64) -> F64 {
  at = @columns.find_last_where(column => F64(column.time) <= time) else return 0.0
  column = @columns[at]
  next = @columns.get(at + 1) else Column { time: @to, edge: @right, x: @right }
  column.x + (next.x - column.x) * (time - F64(column.time)) / F64(next.time - column.time)
}

// Where the room for what begins at a time starts, which is where a bar line would go.
pub fn System.edge_at(self, time: Int) -> F64 {
  @columns.first_where(column => column.time >= time)?.edge else @right
}
