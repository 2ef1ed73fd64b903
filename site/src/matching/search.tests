import ../music/songbook
import ./model
import ./pairing { Side }
import ./part { Part }
import ./samples { random_tune, repaired, tune_of, wild_tune }

test "a tune with no notes has no pairings" {
  expect best_pairings(tune_of(each("", "r r")), tune_of("C D E")).is_empty()
}

test "tiny tunes have a pairing only if their pickups let them overlap" {
  // They start together, and either may go at half speed.
  expect best_pairings(tune_of("C"), tune_of("E")).map(it => it.total()) == [0, 2, 2]
  upbeat = Tune { ..tune_of("E"), pickup: 4, may_slow_down: false }
  expect best_pairings(tune_of("C"), upbeat).is_empty()
}

test "tunes that would only take turns are moved until they sound together" {
  found = best_pairings(tune_of("C4 D E F r:4"), tune_of("r:4 D4 E F G"))
  expect found.map(it => it.total()) == [2, 3, 3, 4, 5]
  parts = [found[0].first, found[0].second]
  expect parts.map(it => Int(it.placement.start)) == [16, 0]
  expect parts.count(it => it.placement.shift % 12 != 0) == 1
  for part in parts {
    expect part.tally() == 0
    expect part.played().filter(it => it.pitch is not none).map(it => it.start) == [16, 20, 24, 28]
  }
}

test "tunes whose notes always fall in each other's rests have no pairing" {
  expect best_pairings(tune_of("C4 r:3 C r:3"), tune_of("r E4 r:3 E r:2")).size == 0
}

test "a wide tune goes up an octave, so that the flute can play its low note" {
  wide = tune_of("G3 C4 E G C5 C C C D D E E G E C:4")
  found = best_pairings(wide, songbook.named("Twinkle, Twinkle").tune)
  pitches = found[0].first.pitches()
  expect found[0].flute == :first and pitches.min() == 67 and pitches.max() == 91
  expect found.map(it => it.total()) == [1, 2, 3, 3, 3]
}

test "a round is found to fit with itself, with no note altered" {
  round = songbook.named("Frère Jacques").tune
  found = best_pairings(round, round)
  expect found[0].total() == 0
  canon = found.first_where(it => it.second.placement.start == 16) else panic("it's missing")
  expect canon.clashes().is_empty() and canon.first.tally() + canon.second.tally() == 0
}

test "a tune in a far key is moved, unless its family says no" {
  (first, second) = (tune_of("C4 D E F G:2 B:2"), tune_of("F#4 G# A# B C#:2 F:2"))
  best = best_pairings(first, Tune { ..second, may_change_key: false })[0]
  expect best.first.placement.shift.floor_mod(12) == 6 and best.total() == 1
}

test "half speed is found where it fits, unless its family says no" {
  slow = tune_of("C4:4 D:4 E:4 F:4 B:4 A:4 G:4 B:4", allowance: 0)
  quick = tune_of("C4:2 D:2 E:2 F:2 B:2 A:2 G:2 B:2", allowance: 0)
  expect best_pairings(slow, quick).any(it => it.second.placement.is_slow and it.total() == 2)
  refused = best_pairings(slow, Tune { ..quick, may_slow_down: false })
  expect refused.map(it => it.second.length()) == [64; 5]
}

// Repairs every trial that the model lists, and compares the cheapest with what the search found.
fn expect_nothing_lost(first: Tune, second: Tune) {
  if first.is_silent() or second.is_silent() { return }
  voicings = model.every_voicing(first, second)
  cheapest = Map.of(model.every_timing(first, second), timing => {
    totals = voicings.map(it => repaired(model.unrepaired(first, second, timing, it)).total())
    (timing, totals.sorted()[0])
  })

  found = best_pairings(first, second)
  expect found.map(it => it.total()) == cheapest.values().sorted()[..min(cheapest.size, 5)]
  expect found.all(it => cheapest.get(Timing.of(it)) == it.total())
}

test "the shortcuts lose nothing against repairing every trial" (seed: u32) {
  expect_nothing_lost(random_tune(seed, 5), random_tune(Int(seed) + 1, 4))
}

test "the shortcuts lose nothing on longer tunes, with any allowance" (seed: u32) {
  set_time_limit(120s)
  expect_nothing_lost(wild_tune(seed, 40), wild_tune(Int(seed) + 1, 40))
}

test "the shortcuts lose nothing on the songbook" {
  set_time_limit(120s)
  at = each(0..songbook.songs.size / 2)
  expect_nothing_lost(songbook.songs[2 * at].tune, songbook.songs[2 * at + 1].tune)
}

fn ticks_heard(part: Part) -> List<Int> {
  notes = part.played().filter(note => note.pitch is not none)
  notes.flat_map(note => List.filled_by(note.length, tick => note.start + tick))
}

test "every pairing keeps to both families' terms, and has the tunes overlap" (seed: u32) {
  for found in best_pairings(random_tune(seed, 8), random_tune(Int(seed) + 1, 6)) {
    (first, second) = (found.first, found.second)
    (firsts, seconds) = (ticks_heard(first), ticks_heard(second))
    expect firsts.count(it => seconds.has(it)) * 3 >= min(firsts.size, seconds.size) * 2
    expect min(first.placement.start, second.placement.start) == 0
    for side in Side.all {
      part = found.part(side)
      expect part.tune.may_slow_down or not part.placement.is_slow
      expect part.tune.may_change_key or part.placement.shift % 12 == 0
    }
  }
}

test "the longest tunes, with the largest allowances, get the five cheapest pairings" {
  set_time_limit(120s)
  first = Tune { ..random_tune(1, 96), allowance: 8 }
  second = Tune { ..random_tune(2, 96), allowance: 8 }
  found = best_pairings(first, second)
  expect found.size == 5 and found.any(it => it.first.tally() == 8 and it.second.tally() == 8)
  expect_nothing_lost(first, second)
}
