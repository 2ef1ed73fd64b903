// Finds the best few ways to play two tunes together.
import ../music/tune { Tune }
import ./clashes
import ./pairing { Concessions, Pairing, points_per_stray, shortlist, shortlist_size }
import ./repair
import ./trials { Timing, Voicing }

// Each pairing has a timing of its own, so the couple doesn't hear one idea in five keys.
pub fn best_pairings(first: Tune, second: Tune) -> List<Pairing> {
  claim result.size <= shortlist_size
  claim every i in 1..result.size { result[i - 1].total() <= result[i].total() }

  // So the terms that each Part keeps are the ones that the families set.
  claim every found in result { found.first.tune == first and found.second.tune == second }

  if first.is_silent() or second.is_silent() { return [] }
  voicings = trials.voicings(first, second)
  var best = List<Pairing>()
  for timing in trials.timings(first, second) {
    to_beat = best.get(shortlist_size - 1)?.total() else Int.max_value()
    if best_voiced(first, second, timing, voicings, to_beat) is some(found) {
      best = shortlist(best + [found])
    }
  }

  best
}

// The cheapest pairing that has this timing, if any costs less than `to_beat`.
fn best_voiced(
  first: Tune,
  second: Tune,
  timing: Timing,
  voicings: [Voicing],
  to_beat: Int,
) -> Pairing? {
  proved require timing.is_allowed_for(first, second)
  proved require every voicing in voicings { voicing.is_allowed_for(first, second) }
  claim if result is some(found) { found.first.tune == first and found.second.tune == second }

  var best: Pairing? = none, ceiling = to_beat
  for voicing in voicings {
    plain = trials.arrange(first, second, timing, voicing)
    mended = repaired_below(ceiling, plain, voicing.strays) else continue
    ceiling = mended.total()
    best = mended
  }

  best
}

// Repairs a pairing, if that brings its total below the ceiling. Most can't get there, so the tests
// go from the quickest to the slowest.
fn repaired_below(ceiling: Int, plain: Pairing, strays: Int) -> Pairing? {
  // Mending a stray costs more than leaving it, so none of these points can be won back.
  settled = strays * points_per_stray
    + Concessions.of(plain.first).total()
    + Concessions.of(plain.second).total()
  if settled >= ceiling { return none }

  meetings = clashes.meetings(plain.first, plain.second)
  total = settled + meetings.sum(meeting => meeting.points())
  if total - repair.most_saved(plain, meetings) >= ceiling { return none }

  plan = repair.best_plan(plain, meetings)
  if total - plan.saving >= ceiling { return none }
  plan.carry_out(plain)
}
