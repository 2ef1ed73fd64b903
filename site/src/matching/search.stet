// Finds the best few ways to play two tunes together.
import ../music/tune { Tune }
import ./pairing { Pairing, points_per_stray, shortlist, shortlist_size }
import ./repair
import ./trials { Timing, Voicing }

// Each pairing has a timing of its own, so the couple doesn't hear one idea in five keys.
pub fn best_pairings(first: Tune, second: Tune) -> List<Pairing> {
  claim every i in 1..result.size { result[i - 1].total() <= result[i].total() }

  // So the locks and allowances that each Part keeps are the ones that the families set.
  claim every found in result { found.first.tune == first and found.second.tune == second }

  if first.is_silent() or second.is_silent() { return [] }
  voicings = trials.voicings(first, second)
  var best = List<Pairing>()
  for timing in trials.timings(first, second) {
    to_beat = best.get(shortlist_size - 1)?.total() else Int.max_value()
    if best_voiced(first, second, timing, voicings, to_beat) is some(found) {
      best = shortlist(best + [found])
    }
  }

  best
}

// The cheapest pairing that has this timing, if any costs less than `to_beat`.
fn best_voiced(
  first: Tune,
  second: Tune,
  timing: Timing,
  voicings: [Voicing],
  to_beat: Int,
) -> Pairing? {
  claim if result is some(found) { found.first.tune == first and found.second.tune == second }

  var best: Pairing? = none, ceiling = to_beat
  for voicing in voicings {
    // Mending a stray costs more than leaving it, so its point is never won back.
    if voicing.strays * points_per_stray >= ceiling { continue }
    plain = trials.arrange(first, second, timing, voicing)
    if repair.least_total(plain) >= ceiling { continue }
    mended = repair.repaired(plain)
    total = mended.total()
    if total < ceiling { (best, ceiling) = (mended, total) }
  }

  best
}
