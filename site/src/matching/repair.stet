// Finds the cheapest repairs for a pairing. A repair moves a note that clashes by one step of the
// scale.
//
// Mending the worst clash first can miss the best answer, since a long note meets several others
// and the allowances run out. So this goes through the meetings in order, and keeps the cheapest
// draft for each situation that the later ones can tell apart.
import ./clashes { Meeting, Sounding }
import ./pairing { Pairing, Side, points_per_altered_note, points_per_stray }

type Change { side: Side, index: Int, move: Int }

// Repairs for the meetings so far. For each side, `moves` has the move of the note that's sounding
// and `used` has the notes conceded. `extra_cost` is what they add to the pairing's total, so it's
// negative when they're worth making.
type Draft { moves: [Int; 2], used: [Int; 2], extra_cost: Int, changes: List<Change> }

// Among drafts that cost the same, fewer changes are better, and then a fairer split of them.
fn Draft.rank(self) -> (Int, Int, Int) { (@extra_cost, @changes.size, max(@used[0], @used[1])) }

pub fn repaired(take pairing: Pairing) -> Pairing {
  require pairing.first.tally() == 0 and pairing.second.tally() == 0
  claim result.first.tune == pairing.first.tune and result.second.tune == pairing.second.tune

  for change in best_changes(pairing) {
    edit part = if change.side == :first { pairing.first } else { pairing.second }
    if not part.alter(change.index, change.move) { panic("a repair broke a family's terms") }
  }

  pairing
}

// A total that no repairs could get below, which is much quicker to find than the repairs are. It
// supposes that each family alters its worst notes, and that all their clashes vanish.
pub fn least_total(pairing: Pairing) -> Int {
  found = pairing.clashes()
  pairing.total() - Side.all.sum(side => most_saved(pairing, side, found))
}

fn most_saved(pairing: Pairing, side: Side, found: [Meeting]) -> Int {
  var savings = Map<Int, Int>()
  for clash in found {
    note = note_of(clash, side)
    savings.get_or_insert(note.index, -price_of_altering(pairing, note)) += clash.points()
  }

  var largest = savings.values().filter(saving => saving > 0).sorted_by(saving => -saving)
  largest.truncate(pairing.part(side).tune.allowance)
  largest.sum()
}

// A step always lands in the key, so a stray stops being one.
fn price_of_altering(pairing: Pairing, note: Sounding) -> Int {
  points_per_altered_note - (if pairing.key.has(note.pitch) { 0 } else { points_per_stray })
}

fn best_changes(pairing: Pairing) -> List<Change> {
  meetings = clashes.meetings(pairing.first, pairing.second)
  var drafts: List<Draft> = [Draft { moves: [0, 0], used: [0, 0], extra_cost: 0, changes: [] }]
  for at, meeting in meetings {
    for side in Side.all {
      note = note_of(meeting, side)
      if at > 0 and note_of(meetings[at - 1], side) == note { continue }
      moves = possible_moves(pairing, side, meetings[at..])
      drafts = begin_note(drafts, pairing, side, note, moves)
    }

    for edit draft in drafts {
      draft.extra_cost += meeting.points_after(draft.moves[0], draft.moves[1]) - meeting.points()
    }
  }

  best = drafts.min_by(draft => draft.rank()) else panic("the draft with no changes is kept")
  best.changes
}

fn note_of(meeting: Meeting, side: Side) -> Sounding {
  if side == :first { meeting.first } else { meeting.second }
}

// The ways to alter a side's note at the first of these meetings.
fn possible_moves(pairing: Pairing, side: Side, meetings: [Meeting]) -> List<Int> {
  note = note_of(meetings[0], side)
  if pairing.part(side).tune.notes[note.index].is_locked { return [] }
  for meeting in meetings {
    if note_of(meeting, side) != note { break }
    if meeting.points() > 0 {
      return [-1, 1].map(way => pairing.key.step_from(note.pitch, way))
    }
  }

  []
}

// Continues each draft with a new note, both as it's written and with each of its moves.
fn begin_note(
  take drafts: List<Draft>,
  pairing: Pairing,
  side: Side,
  note: Sounding,
  moves: [Int],
) -> List<Draft> {
  allowance = pairing.part(side).tune.allowance
  var best = Map<Int, Draft>()
  for draft in take drafts {
    var unaltered = draft
    unaltered.moves[Int(side)] = 0
    for move in moves {
      if unaltered.used[Int(side)] == allowance { break }
      change = Change { side, index: note.index, move }
      keep_if_best(edit best, unaltered.after(change, price_of_altering(pairing, note)))
    }

    keep_if_best(edit best, unaltered)
  }

  best.values()
}

fn Draft.after(self, change: Change, price: Int) -> Draft {
  var next = self
  next.moves[Int(change.side)] = change.move
  next.used[Int(change.side)] += 1
  next.extra_cost += price
  next.changes.push(change)
  next
}

fn keep_if_best(edit best: Map<Int, Draft>, take draft: Draft) {
  // Each of these four has fewer than sixteen values, and a number is a much faster key than a
  // tuple.
  situation = ((draft.moves[0] * 16 + draft.moves[1]) * 16 + draft.used[0]) * 16 + draft.used[1]
  if best.get(situation) is some(rival) and rival.rank() <= draft.rank() { return }
  best[situation] = draft
}
