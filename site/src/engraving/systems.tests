import ../matching/part { Part, Placement }
import ../matching/samples { random_tune, tune_of }

fn staff_of(part: Part) -> Staff { Staff { part, clef: :treble, key: Key { sharps: 0 } } }

test "a note is cut at a bar line, and into lengths that can be written" {
  staff = staff_of(Part(tune_of("C:1.25 D:4.25"), Placement {}))
  expect staff.pieces(0, 99).map(it => it.length) == [4, 1, 8, 3, 6]
}

test "an empty tune still has a staff to draw" {
  expect lay_out([staff_of(Part(tune_of(""), Placement {}))], 300.0).size == 1
}

test "lines break at bars, and share the music evenly" {
  staff = staff_of(Part(tune_of("C ".repeat(32)), Placement {}))
  expect lay_out([staff], 600.0).map(it => (it.from, it.to)) == [(0, 64), (64, 128)]
}

test "at any width, every note is drawn in full, in order, with one mark if it's altered" (
  seed: u32,
) {
  var slow = Part(random_tune(seed, 12), Placement { is_slow: true })
  for index in 0..12 { _ = slow.alter(index, 1) }
  late = Part(random_tune(Int(seed) + 1, 20), Placement { start: 6 })
  width = 200.0 + F64(seed % 700)
  found = lay_out([staff_of(slow), staff_of(late)], width)
  for part in [slow, late] {
    drawn = found.flat_map(system => staff_of(part).pieces(system.from, system.to))
    expect drawn.sum(it => it.length) == part.length()
    expect drawn.filter(it => it.is_first()).map(it => it.note) == part.played()
    expect drawn.count(it => it.mark() is not none) == part.tally()
  }

  for system in found {
    places = system.columns.map(it => it.x) + [width]
    expect places == places.sorted()
  }
}
