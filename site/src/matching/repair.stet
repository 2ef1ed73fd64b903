// Finds the cheapest repairs for a pairing. A repair moves a note that clashes by one step of the
// scale.
//
// Mending the worst clash first can miss the best answer, since a long note meets several others
// and the allowances run out. So each knot offers its plans, and they're packed as in a knapsack.
import ./clashes { Meeting }
import ./knots { Knot, note_of }
import ./pairing { Pairing, Side }
import ./plan { Plan, price_of_altering }

// The pairing has no repairs yet, and `meetings` are its own.
pub fn best_plan(pairing: Pairing, meetings: [Meeting]) -> Plan {
  proved require clashes.follow(meetings, pairing.first, pairing.second)
  claim result.keeps_terms_of(pairing)

  // This has the best plan so far for each pair of counts, in a row for each count of the first's.
  row = pairing.second.tune.allowance + 1
  var best: List<Plan?> = List.filled((pairing.first.tune.allowance + 1) * row, none)
  best[0] = Plan {}
  found = knots.find(pairing, meetings)
  for done, knot in found {
    invariant every kept in best { is_from(kept, found[..done], pairing) }

    offers = knot.plans(pairing)

    // Going backward keeps a plan from taking two offers of one knot.
    for at in reverse 0..best.size {
      invariant at <= best.size and every i in 0..at { is_from(best[i], found[..done], pairing) }
      invariant every kept in best { is_from(kept, found[..done + 1], pairing) }

      plan = copy (best[at] else continue)
      for offer in offers {
        invariant every kept in best { is_from(kept, found[..done + 1], pairing) }

        // The plan is from earlier knots, which decide other notes than this one does.
        prove plan.shares_no_note_with(offer)
        if not plan.fits_with(offer, pairing) { continue }
        to = at + offer.first_count * row + offer.second_count
        (saving, distance) = (plan.saving + offer.saving, plan.distance + offer.distance)
        if best[to]?.is_beaten_by(saving, distance) else true { best[to] = plan.plus(offer) }
      }
    }
  }

  best.filter_map(plan => plan).min_by(rank) else panic("the plan with no changes is kept")
}

// A plan that's kept is one that could be carried out, and it's made of these knots' changes.
spec fn is_from(kept: Plan?, done: [Knot], pairing: Pairing) -> Bool {
  plan = kept else return true
  plan.keeps_terms_of(pairing) and every change in plan.changes {
    any knot in done { knot.decides(change) }
  }
}

// Among plans that save the same, fewer changes are better, then a fairer split, then smaller
// alterations.
fn rank(plan: Plan) -> (Int, Int, Int, Int) {
  (-plan.saving, plan.changes.size, max(plan.first_count, plan.second_count), plan.distance)
}

// A saving that no plan could beat, which is much quicker to find than the best plan is. It
// supposes that each family alters its worst notes, and that all their clashes vanish.
pub fn most_saved(pairing: Pairing, meetings: [Meeting]) -> Int {
  Side.all.sum(side => most_saved_by(side, pairing, meetings))
}

fn most_saved_by(side: Side, pairing: Pairing, meetings: [Meeting]) -> Int {
  tune = pairing.part(side).tune
  var savings = List<Int>(), last_index = -1
  for meeting in meetings {
    note = note_of(meeting, side)
    if meeting.points() == 0 or tune.notes[note.index].is_locked { continue }
    if note.index != last_index { savings.push(-price_of_altering(pairing, note)) }
    savings[savings.size - 1] += meeting.points()
    last_index = note.index
  }

  savings.retain(saving => saving > 0)
  savings.sort()
  savings[max(savings.size - tune.allowance, 0)..].sum()
}
