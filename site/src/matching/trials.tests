import ./model { every_timing, every_voicing }
import ./samples { tune_of, wild_tune }

fn expect_same_trials(first: Tune, second: Tune) {
  if first.is_silent() or second.is_silent() { return }
  expect Set.of(timings(first, second)) == Set.of(every_timing(first, second))
  expect Set.of(voicings(first, second)) == Set.of(every_voicing(first, second))
}

test "every delay, speed and key that the rules allow is tried, and no other" (seed: u32) {
  expect_same_trials(wild_tune(seed, 96), wild_tune(Int(seed) + 1, 96))
}

test "the same is so of odd tunes" (first: Tune, second: Tune) { expect_same_trials(first, second) }

test "a tune enters on each strong beat of the other, for sixteen beats" {
  march = Tune { ..tune_of("C:6 ".repeat(9)), may_slow_down: false }
  waltz = Tune { ..march, meter: :three_four }
  expect timings(march, waltz).map(it => Int(it.second.start) - it.first.start).sorted()
    == [-60, -48, -36, -24, -12, 0, 8, 16, 24, 32, 40, 48, 56, 64]
}

test "two thirds of the smaller sounding time is enough, and that doubles at half speed" {
  (other, is_slow, is_allowed) = each(
    ("E4:2 r E:6", false, true),
    ("E4:1.75 r:1.25 E:6", false, false),
    ("E4:4 r:2 E:6", true, true),
    ("E4:3.75 r:2.25 E:6", true, false),
  )
  timing = Timing { first: Placement { is_slow }, second: Placement {} }
  expect timings(tune_of("C4:3 r:6"), tune_of(other)).has(timing) == is_allowed
}
