import ./clashes { Sounding }
import ./part { Part }
import ./samples { plain_pairing, random_tune, repaired, tune_of }

test "the note that isn't locked gives way" {
  mended = repaired(plain_pairing(tune_of("B4:2!"), tune_of("C4:2")))
  expect mended.first.moves == [0] and mended.second.tally() == 1
  expect mended.total() == 2
}

test "a clash between locked notes stays" {
  mended = repaired(plain_pairing(tune_of("B4:2!"), tune_of("C4:2!")))
  expect mended.total() == 8
}

test "a small allowance is spent on the worst clash" {
  mended = repaired(plain_pairing(tune_of("D5:2 E:2 B4:2", allowance: 1), tune_of("C4:6!")))
  expect mended.first.moves.map(it => it != 0) == [false, false, true]
}

test "a repair that saves nothing isn't made" {
  mended = repaired(plain_pairing(tune_of("F5:2"), tune_of("C4:2")))
  expect mended.first.tally() + mended.second.tally() == 0
}

test "the families share the repairs when it costs no more" {
  mended = repaired(plain_pairing(tune_of("D5:2 D:2 D:2 D:2"), tune_of("C4:2 C:2 C:2 C:2")))
  expect (mended.first.tally(), mended.second.tally()) == (2, 2)
}

test "a semitone is preferred to a whole tone" {
  mended = repaired(plain_pairing(tune_of("B4:2"), tune_of("C4:2!")))
  expect mended.first.moves == [1]
}

// Every version of a part in which some of these notes have moved by a step.
fn versions(pairing: Pairing, side: Side, clashing: [Sounding]) -> List<Part> {
  var all: List<Part> = [pairing.part(side)]
  for note in Set.of(clashing) {
    for earlier in copy all {
      for way in [-1, 1] {
        var part = earlier
        if part.alter(note.index, pairing.key.step_from(note.pitch, way)) { all.push(part) }
      }
    }
  }

  all
}

test "no other choice of repairs is cheaper, or as cheap with fewer changes" (seed: u32) {
  plain = plain_pairing(random_tune(seed, 5), random_tune(Int(seed) + 1, 5))
  mended = repaired(plain)
  best = (mended.total(), mended.first.tally() + mended.second.tally())
  for first in versions(plain, :first, plain.clashes().map(it => it.first)) {
    for second in versions(plain, :second, plain.clashes().map(it => it.second)) {
      expect best <= (Pairing { ..plain, first, second }.total(), first.tally() + second.tally())
    }
  }
}
