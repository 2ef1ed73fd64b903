import ../music/songbook
import ./pairing { Side }
import ./samples { random_tune, repaired, tune_of }

test "a tune with no notes has no pairings" {
  expect best_pairings(tune_of(each("", "r r")), tune_of("C D E")).is_empty()
}

test "a round is found to fit with itself, with no note altered" {
  round = songbook.named("Frère Jacques").tune
  found = best_pairings(round, round)
  expect found[0].total() == 0
  canon = found.first_where(it => it.second.placement.start == 16) else panic("it's missing")
  expect canon.clashes().is_empty() and canon.first.tally() + canon.second.tally() == 0
}

test "a tune in a far key is moved, unless its family says no" {
  (first, second) = (tune_of("C4 D E F G:2 B:2"), tune_of("F#4 G# A# B C#:2 F:2"))
  best = best_pairings(first, Tune { ..second, may_change_key: false })[0]
  expect best.first.placement.shift.floor_mod(12) == 6 and best.total() == 1
}

test "half speed is found where it fits, unless its family says no" {
  slow = tune_of("C4:4 D:4 E:4 F:4 B:4 A:4 G:4 B:4", allowance: 0)
  quick = tune_of("C4:2 D:2 E:2 F:2 B:2 A:2 G:2 B:2", allowance: 0)
  expect best_pairings(slow, quick).any(it => it.second.placement.is_slow and it.total() == 2)
  refused = best_pairings(slow, Tune { ..quick, may_slow_down: false })
  expect refused.map(it => it.second.length()) == [64; 5]
}

test "the shortcuts lose nothing against repairing every trial" (seed: u32) {
  (first, second) = (random_tune(seed, 5), random_tune(Int(seed) + 1, 4))
  if first.is_silent() or second.is_silent() { return }
  voicings = trials.voicings(first, second)
  var totals = trials.timings(first, second).filter_map(timing => {
    voicings.map(it => repaired(trials.arrange(first, second, timing, it)).total()).min()
  })

  totals.sort()
  totals.truncate(5)
  expect best_pairings(first, second).map(it => it.total()) == totals
}

test "every pairing keeps to both families' terms, and has the tunes overlap" (seed: u32) {
  for found in best_pairings(random_tune(seed, 8), random_tune(Int(seed) + 1, 6)) {
    (first, second) = (found.first, found.second)
    overlap = min(first.end(), second.end()) - max(first.placement.start, second.placement.start)
    expect overlap * 3 >= min(first.length(), second.length()) * 2
    expect min(first.placement.start, second.placement.start) == 0
    for side in Side.all {
      part = found.part(side)
      expect part.tune.may_slow_down or not part.placement.is_slow
      expect part.tune.may_change_key or part.placement.shift % 12 == 0
    }
  }
}

test "the longest tunes, with the largest allowances, get five pairings" {
  set_time_limit(120s)
  first = Tune { ..random_tune(1, 96), allowance: 8 }
  second = Tune { ..random_tune(2, 96), allowance: 8 }
  expect best_pairings(first, second).size == 5
}
