// Finds the best few ways to play two tunes together.
import ../music/tune { Tune }
import ./clashes
import ./overlap { Rhythm }
import ./pairing { Concessions, Pairing, points_per_stray, shortlist, shortlist_size }
import ./repair
import ./trials { Timing, Voicing }

pub fn best_pairings(first: Tune, second: Tune) -> List<Pairing> {
  claim terminates
  claim result.size <= shortlist_size
  claim every i in 1..result.size { result[i - 1].total() <= result[i].total() }

  // So the terms that each Part keeps are the ones that the families set.
  claim every found in result { found.first.tune == first and found.second.tune == second }
  claim every found in result { Timing.of(found).is_allowed_for(first, second) }

  // The tunes sound together for long enough, and never just take turns.
  claim every found in result {
    overlap.is_duet(
      Rhythm.of(first, found.first.placement),
      Rhythm.of(second, found.second.placement),
    )
  }

  claim every found in result { overlap.are_heard_together(found.first, found.second) } by {
    overlap.duets_are_heard_together(found.first, found.second)
  }

  // Every note, repaired or not, is within its instrument's range.
  claim every found in result { found.is_playable() }

  // Each pairing has a timing of its own, so the couple doesn't hear one idea in five keys.
  claim every j in 0..result.size {
    every i in 0..j { Timing.of(result[i]) != Timing.of(result[j]) }
  }

  // There are five pairings, or else one for every timing that's allowed.
  spec both_sound = not first.is_silent() and not second.is_silent()
  claim every timing: Timing {
    if both_sound and timing.is_allowed_for(first, second) {
      result.size == 5 or any found in result { Timing.of(found) == timing }
    }
  }

  // Real tunes without rests always get a pairing, however strict their terms are.
  claim if both_sound and trials.can_overlap(first, second) { not result.is_empty() }

  if first.is_silent() or second.is_silent() { return [] }
  (timings, voicings) = (trials.timings(first, second), trials.voicings(first, second))
  var best = List<Pairing>()
  for at, timing in timings {
    invariant best.size == min(at, shortlist_size)
    invariant every found in best { timings[..at].has(Timing.of(found)) }

    invariant at >= shortlist_size or every tried in timings[..at] {
      any found in best { Timing.of(found) == tried }
    }

    to_beat = best.get(shortlist_size - 1)?.total()
    if best_voiced(first, second, timing, voicings, to_beat) is some(found) {
      // No timing comes twice, so this one can't be in the list yet.
      prove every other in best { Timing.of(other) != timing }
      best = shortlist(best + [found])
    }
  }

  best
}

// The cheapest pairing that has this timing, if it costs less than `to_beat` or there's no limit.
fn best_voiced(
  first: Tune,
  second: Tune,
  timing: Timing,
  voicings: [Voicing],
  to_beat: Int?,
) -> Pairing? {
  proved require timing.is_allowed_for(first, second)
  proved require every voicing in voicings { voicing.is_allowed_for(first, second) }
  claim if result is some(found) { found.first.tune == first and found.second.tune == second }
  claim if result is some(found) { Timing.of(found) == timing and found.is_playable() }
  claim if to_beat is none and not voicings.is_empty() { result is not none }

  var best: Pairing? = none, ceiling = to_beat
  for at, voicing in voicings {
    invariant if to_beat is none and best is none { at == 0 and ceiling is none }

    plain = trials.arrange(first, second, timing, voicing)
    mended = repaired_below(ceiling, plain, voicing.strays) else continue
    ceiling = mended.total()
    best = mended
  }

  best
}

// Repairs a pairing, if that brings its total below the ceiling. Most can't get there, so the tests
// go from the quickest to the slowest.
fn repaired_below(ceiling: Int?, plain: Pairing, strays: Int) -> Pairing? {
  proved require plain.is_unrepaired()
  claim if ceiling is none { result is not none }

  // Mending a stray costs more than leaving it, so none of these points can be won back.
  settled = strays * points_per_stray
    + Concessions.of(plain.first).total()
    + Concessions.of(plain.second).total()
  if reaches(settled, ceiling) { return none }

  meetings = clashes.meetings(plain.first, plain.second)
  total = settled + meetings.sum(meeting => meeting.points())
  if reaches(total - repair.most_saved(plain, meetings), ceiling) { return none }

  plan = repair.best_plan(plain, meetings)
  if reaches(total - plan.saving, ceiling) { return none }
  plan.carry_out(plain)
}

fn reaches(total: Int, ceiling: Int?) -> Bool { ceiling is some(limit) and total >= limit }
