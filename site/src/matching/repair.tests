import ./clashes { Sounding }
import ./model { is_in_range }
import ./part { Part, Placement }
import ./pricing
import ./samples { plain_pairing, random_tune, repaired, tune_of, wild_pairing }

test "the note that isn't locked gives way" {
  mended = repaired(plain_pairing(tune_of("B4:2!"), tune_of("C4:2")))
  expect mended.first.alterations == [0] and mended.second.tally() == 1
  expect mended.total() == 2
}

test "a clash between locked notes stays" {
  mended = repaired(plain_pairing(tune_of("B4:2!"), tune_of("C4:2!")))
  expect mended.total() == 8
}

test "a small allowance is spent on the worst clash" {
  mended = repaired(plain_pairing(tune_of("D5:2 E:2 B4:2", allowance: 1), tune_of("C4:6!")))
  expect mended.first.alterations.map(it => it != 0) == [false, false, true]
}

test "a repair that saves nothing isn't made" {
  mended = repaired(plain_pairing(tune_of("F5:2"), tune_of("C4:2")))
  expect mended.first.tally() + mended.second.tally() == 0
}

test "the families share the repairs when it costs no more" {
  mended = repaired(plain_pairing(tune_of("D5:2 D:2 D:2 D:2"), tune_of("C4:2 C:2 C:2 C:2")))
  expect (mended.first.tally(), mended.second.tally()) == (2, 2)
}

test "a semitone is preferred to a whole tone" {
  mended = repaired(plain_pairing(tune_of("B4:2"), tune_of("C4:2!")))
  expect mended.first.alterations == [1]
}

test "a repair can reach the end of its instrument's range, but can't pass it" {
  // C to B is the smaller alteration, but the flute has no B3, and the strings have no B1.
  flute_alterations = ["C5:2", "C4:2"].map(notes => {
    repaired(plain_pairing(tune_of(notes), tune_of("B3:2!"))).first.alterations[0]
  })

  strings_alterations = [0, -12].map(shift => {
    repaired(plain_pairing(tune_of("B4:2!"), tune_of("C3:2"), Placement {
      shift,
    })).second.alterations[0]
  })

  expect flute_alterations == [-1, 2] and strings_alterations == [-1, 2]
  expect repaired(plain_pairing(tune_of("C#4:2"), tune_of("C3:2!"))).first.pitches() == [60]
}

// Every version of a part in which some of these notes have moved by a step, within its range.
fn versions(pairing: Pairing, side: Side, clashing: [Sounding]) -> List<Part> {
  var all: List<Part> = [pairing.part(side)]
  for note in Set.of(clashing) {
    for earlier in copy all {
      for way in [-1, 1] {
        var part = earlier
        step = pairing.key.step_from(note.pitch, way)
        if not is_in_range(note.pitch + step, side == pairing.flute) { continue }
        if part.alter(note.index, step) { all.push(part) }
      }
    }
  }

  all
}

test "no other choice of repairs is cheaper, or as cheap with fewer changes" (seed: u32) {
  plain = plain_pairing(random_tune(seed, 5), random_tune(Int(seed) + 1, 5))
  mended = repaired(plain)
  best = (mended.total(), mended.first.tally() + mended.second.tally())
  for first in versions(plain, :first, plain.clashes().map(it => it.first)) {
    for second in versions(plain, :second, plain.clashes().map(it => it.second)) {
      expect best <= (Pairing { ..plain, first, second }.total(), first.tally() + second.tally())
    }
  }
}

test "the repairs are the cheapest and fewest for tunes of any size and allowance" (seed: u32) {
  set_time_limit(120s)
  plain = wild_pairing(seed, 96)
  mended = repaired(plain)
  expect (mended.total(), mended.first.tally() + mended.second.tally())
    == pricing.cheapest_repairs(plain)
}

// The search skips a trial on the word of these two figures.
test "a plan saves what it says, and no more than the quick bound" (seed: u32) {
  plain = wild_pairing(seed, 96)
  meetings = clashes.meetings(plain.first, plain.second)
  saved = plain.total() - repaired(plain).total()
  expect best_plan(plain, meetings).saving == saved and saved <= most_saved(plain, meetings)
}
