// A knot is a run of meetings that are tied together by long notes, so that mending one may spoil
// the next. Repairs in different knots affect each other only by using up the allowances.
import ./clashes { Meeting, Sounding }
import ./pairing { Pairing, Side }
import ./plan { Change, Plan, is_alterable, price_of_altering }

// What may be done with one side's note at a meeting. Only an unlocked note that clashes may be
// altered, and that's decided when it's `fresh`. It's `held` at any later meetings.
type Role = fixed | fresh | held

type Link { meeting: Meeting, first: Role, second: Role }

pub type Knot { links: List<Link> }

// A plan for the meetings so far, with the alterations of the two notes that are sounding.
type Draft { plan: Plan, first_alteration: Int = 0, second_alteration: Int = 0 }

pub fn note_of(meeting: Meeting, side: Side) -> Sounding {
  if side == :first { meeting.first } else { meeting.second }
}

spec fn Link.role(self, side: Side) -> Role {
  if side == :first { @first } else { @second }
}

// Whether this is where it's decided how a change's note is altered.
spec fn Link.decides(self, change: Change) -> Bool {
  @role(change.side) == :fresh and note_of(@meeting, change.side).index == change.index
}

// Its fresh notes are ones that their families allow to be altered.
spec fn Link.is_open_in(self, pairing: Pairing) -> Bool {
  (@first != :fresh or is_alterable(pairing, :first, @meeting.first.index))
    and (@second != :fresh or is_alterable(pairing, :second, @meeting.second.index))
}

// Its fresh notes weren't yet sounding at an earlier meeting, so no note is decided twice.
spec fn Link.is_after(self, earlier: Meeting) -> Bool {
  (@first != :fresh or earlier.first.index < @meeting.first.index)
    and (@second != :fresh or earlier.second.index < @meeting.second.index)
}

// Each of the plan's changes was decided at one of these links.
spec fn decide(links: [Link], plan: Plan) -> Bool {
  every change in plan.changes {
    any link in links { link.decides(change) }
  }
}

pub spec fn Knot.decides(self, change: Change) -> Bool {
  any link in @links { link.decides(change) }
}

// It decides only notes that may be altered, and each of them once.
pub spec fn Knot.is_sound(self, pairing: Pairing) -> Bool {
  (every link in @links { link.is_open_in(pairing) }) and every j in 0..@links.size {
    every i in 0..j { @links[j].is_after(@links[i].meeting) }
  }
}

pub spec fn Knot.is_after(self, earlier: Knot) -> Bool {
  every link in @links {
    every other in earlier.links { link.is_after(other.meeting) }
  }
}

pub fn find(pairing: Pairing, meetings: [Meeting]) -> List<Knot> {
  proved require clashes.follow(meetings, pairing.first, pairing.second)
  claim every knot in result { knot.is_sound(pairing) }
  claim every j in 0..result.size {
    every i in 0..j { result[j].is_after(result[i]) }
  }

  (firsts, seconds) = (roles(pairing, :first, meetings), roles(pairing, :second, meetings))
  var found = List<Knot>()
  for at, meeting in meetings {
    invariant every knot in found {
      every link in knot.links { meetings[..at].has(link.meeting) }
    }

    (first, second) = (firsts[at], seconds[at])

    // The meetings never go back to a note, so one that's fresh here wasn't at any earlier one.
    prove every earlier in meetings[..at] { Link { meeting, first, second }.is_after(earlier) }
    if first == :fixed and second == :fixed { continue }
    if first != :held and second != :held { found.push(Knot { links: [] }) }
    found[found.size - 1].links.push(Link { meeting, first, second })
  }

  found
}

fn roles(pairing: Pairing, side: Side, meetings: [Meeting]) -> List<Role> {
  proved require clashes.follow(meetings, pairing.first, pairing.second)
  claim result.size == meetings.size
  claim every at in 0..meetings.size {
    index = note_of(meetings[at], side).index
    if result[at] == :fresh {
      is_alterable(pairing, side, index)
        and (at == 0 or note_of(meetings[at - 1], side).index < index)
    }
  }

  notes = pairing.part(side).tune.notes
  var may_alter = List.filled(notes.size, false)
  for meeting in meetings {
    index = note_of(meeting, side).index
    if meeting.points() > 0 { may_alter[index] = not notes[index].is_locked }
  }

  List.filled_by(meetings.size, at => {
    index = note_of(meetings[at], side).index
    is_held = at > 0 and note_of(meetings[at - 1], side).index == index
    if not may_alter[index] { Role.fixed } else if is_held { Role.held } else { Role.fresh }
  })
}

// The plans for this knot that save something, including the best for each pair of counts. It goes
// through the meetings in order, and keeps one draft for each case that later ones can tell apart.
pub fn Knot.plans(self, pairing: Pairing) -> List<Plan> {
  proved require @is_sound(pairing)
  claim every plan in result { plan.keeps_terms_of(pairing) and decide(@links, plan) }

  var drafts: List<Draft> = [Draft { plan: Plan {} }]
  for at, link in @links {
    invariant every draft in drafts {
      draft.plan.keeps_terms_of(pairing) and decide(@links[..at], draft.plan)
    }

    meeting = link.meeting
    if link.first != :held {
      drafts = begin_note(drafts, :first, options(pairing, link, :first), pairing)
    }

    prove every draft in drafts {
      draft.plan.keeps_terms_of(pairing) and every change in draft.plan.changes {
        (change.side == :first and link.decides(change))
          or any earlier in @links[..at] { earlier.decides(change) }
      }
    }

    if link.second != :held {
      drafts = begin_note(drafts, :second, options(pairing, link, :second), pairing)
    }

    prove every draft in drafts {
      draft.plan.keeps_terms_of(pairing) and decide(@links[..at + 1], draft.plan)
    }

    for edit draft in drafts {
      draft.plan.saving += meeting.points()
        - meeting.points_after(draft.first_alteration, draft.second_alteration)
    }
  }

  drafts.filter(draft => draft.plan.saving > 0).map(draft => draft.plan)
}

// A plan for each way to alter a side's note.
fn options(pairing: Pairing, link: Link, side: Side) -> List<Plan> {
  proved require link.is_open_in(pairing) and link.role(side) != :held
  claim every offer in result {
    offer.is_sound_for(pairing)
      and every change in offer.changes { change.side == side and link.decides(change) }
  }

  if (if side == :first { link.first } else { link.second }) == :fixed { return [] }
  note = note_of(link.meeting, side)
  steps = [-1, 1].map(way => Change {
    side,
    index: note.index,
    alteration: pairing.key.step_from(note.pitch, way),
  })

  steps
    .filter(change => change.is_playable_in(pairing))
    .map(change => Plan.of(change, price_of_altering(pairing, note)))
}

// Continues each draft with a new note, both as it's written and with each of its options.
fn begin_note(
  take drafts: List<Draft>,
  side: Side,
  offers: [Plan],
  pairing: Pairing,
) -> List<Draft> {
  proved require every draft in drafts { draft.plan.keeps_terms_of(pairing) }
  proved require every offer in offers {
    offer.is_sound_for(pairing) and every draft in drafts { draft.plan.shares_no_note_with(offer) }
  }

  claim every draft in result {
    draft.plan.keeps_terms_of(pairing) and is_made_from(draft.plan, old drafts, offers)
  }

  var next = List<Draft>()
  spec given = drafts
  for draft in take drafts {
    invariant every kept in next {
      any earlier in given { kept.plan == earlier.plan }
    }

    keep_if_best(edit next, draft.with_alteration(side, 0))
  }

  spec unaltered = next
  for at in 0..next.size {
    invariant unaltered.is_prefix_of(next)
    invariant every draft in next {
      draft.plan.keeps_terms_of(pairing) and is_made_from(draft.plan, given, offers)
    }

    for offer in offers {
      invariant unaltered.is_prefix_of(next)
      invariant every draft in next {
        draft.plan.keeps_terms_of(pairing) and is_made_from(draft.plan, given, offers)
      }

      if not next[at].plan.fits_with(offer, pairing) { break }
      altered = Draft { ..next[at], plan: next[at].plan.plus(offer) }
      next.push(altered.with_alteration(side, offer.changes[0].alteration))
    }
  }

  next
}

spec fn is_made_from(plan: Plan, drafts: [Draft], offers: [Plan]) -> Bool {
  every change in plan.changes {
    (any draft in drafts { draft.plan.changes.has(change) })
      or any offer in offers { offer.changes.has(change) }
  }
}

fn Draft.with_alteration(take self, side: Side, alteration: Int) -> Draft {
  if side == :first { @first_alteration = alteration } else { @second_alteration = alteration }
  self
}

fn Draft.is_like(self, other: Draft) -> Bool {
  @plan.first_count == other.plan.first_count
    and @plan.second_count == other.plan.second_count
    and @first_alteration == other.first_alteration
    and @second_alteration == other.second_alteration
}

fn keep_if_best(edit kept: List<Draft>, take draft: Draft) {
  at = kept.find_where(rival => rival.is_like(draft)) else return kept.push(draft)
  if kept[at].plan.is_beaten_by(draft.plan.saving, draft.plan.distance) { kept[at] = draft }
}
