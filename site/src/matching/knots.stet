// A knot is a run of meetings that are tied together by long notes, so that mending one may spoil
// the next. Repairs in different knots affect each other only by using up the allowances.
import ./clashes { Meeting, Sounding }
import ./pairing { Pairing, Side }
import ./plan { Change, Plan, price_of_altering }

// What may be done with one side's note at a meeting. Only an unlocked note that clashes may move,
// and that's decided when it's `fresh`. It's `held` at any later meetings.
type Role = fixed | fresh | held

type Link { meeting: Meeting, first: Role, second: Role }

pub type Knot { links: List<Link> }

// A plan for the meetings so far, with the moves of the two notes that are sounding.
type Draft { plan: Plan, first_move: Int = 0, second_move: Int = 0 }

pub fn note_of(meeting: Meeting, side: Side) -> Sounding {
  if side == :first { meeting.first } else { meeting.second }
}

pub fn find(pairing: Pairing, meetings: [Meeting]) -> List<Knot> {
  (firsts, seconds) = (roles(pairing, :first, meetings), roles(pairing, :second, meetings))
  var found = List<Knot>()
  for at, meeting in meetings {
    (first, second) = (firsts[at], seconds[at])
    if first == :fixed and second == :fixed { continue }
    if first != :held and second != :held { found.push(Knot { links: [] }) }
    found[found.size - 1].links.push(Link { meeting, first, second })
  }

  found
}

fn roles(pairing: Pairing, side: Side, meetings: [Meeting]) -> List<Role> {
  notes = pairing.part(side).tune.notes
  var may_move = List.filled(notes.size, false)
  for meeting in meetings {
    index = note_of(meeting, side).index
    if meeting.points() > 0 { may_move[index] = not notes[index].is_locked }
  }

  List.filled_by(meetings.size, at => {
    index = note_of(meetings[at], side).index
    is_held = at > 0 and note_of(meetings[at - 1], side).index == index
    if not may_move[index] { Role.fixed } else if is_held { Role.held } else { Role.fresh }
  })
}

// The plans for this knot that save something, including the best for each pair of counts. It goes
// through the meetings in order, and keeps one draft for each case that later ones can tell apart.
pub fn Knot.plans(self, pairing: Pairing) -> List<Plan> {
  var drafts: List<Draft> = [Draft { plan: Plan {} }]
  for link in @links {
    meeting = link.meeting
    if link.first != :held {
      drafts = begin_note(drafts, :first, options(pairing, link, :first), pairing)
    }

    if link.second != :held {
      drafts = begin_note(drafts, :second, options(pairing, link, :second), pairing)
    }

    for edit draft in drafts {
      draft.plan.saving += meeting.points()
        - meeting.points_after(draft.first_move, draft.second_move)
    }
  }

  drafts.filter(draft => draft.plan.saving > 0).map(draft => draft.plan)
}

// A plan for each way to move a side's note.
fn options(pairing: Pairing, link: Link, side: Side) -> List<Plan> {
  if (if side == :first { link.first } else { link.second }) == :fixed { return [] }
  note = note_of(link.meeting, side)
  [-1, 1].map(way => {
    move = pairing.key.step_from(note.pitch, way)
    Plan.of(Change { side, index: note.index, move }, price_of_altering(pairing, note))
  })
}

// Continues each draft with a new note, both as it's written and with each of its options.
fn begin_note(
  take drafts: List<Draft>,
  side: Side,
  choices: [Plan],
  pairing: Pairing,
) -> List<Draft> {
  var next = List<Draft>()
  for draft in take drafts { keep_if_best(edit next, draft.moving(side, 0)) }
  for at in 0..next.size {
    for choice in choices {
      if not next[at].plan.fits_with(choice, pairing) { break }
      altered = Draft { ..next[at], plan: next[at].plan.plus(choice) }
      next.push(altered.moving(side, choice.changes[0].move))
    }
  }

  next
}

fn Draft.moving(take self, side: Side, move: Int) -> Draft {
  if side == :first { @first_move = move } else { @second_move = move }
  self
}

fn Draft.is_like(self, other: Draft) -> Bool {
  @plan.first_count == other.plan.first_count
    and @plan.second_count == other.plan.second_count
    and @first_move == other.first_move
    and @second_move == other.second_move
}

fn keep_if_best(edit kept: List<Draft>, take draft: Draft) {
  at = kept.find_where(rival => rival.is_like(draft)) else return kept.push(draft)
  if kept[at].plan.is_beaten_by(draft.plan.saving, draft.plan.distance) { kept[at] = draft }
}
