import ../matching/part { Part, Placement }
import ../matching/samples { random_tune, tune_of }
import ../music/tune { Meter }

fn staff_of(part: Part) -> Staff { Staff.of(part, :treble, Key { sharps: 0 }) }

test "a note is cut at a bar line, and into lengths that can be written" {
  staff = staff_of(Part(tune_of("C:1.25 D:4.25"), Placement {}))
  expect staff.pieces(0, 99).map(it => it.length) == [4, 1, 8, 3, 6]
}

test "a wait is written as rests that show the beats of the tune's own bars" {
  (meter, start, lengths) = each(
    (Meter.four_four, 8, [8][..]),
    (Meter.four_four, 31, [1, 2, 4, 8, 16][..]),
    (Meter.three_four, 20, [4, 4, 12][..]),
    (Meter.six_eight, 10, [2, 2, 6][..]),
  )
  staff = staff_of(Part(tune_of("C", meter: meter), Placement { start }))
  expect staff.pieces(0, start).map(it => it.length) == lengths
}

test "an empty tune still has a staff to draw" {
  expect lay_out([staff_of(Part(tune_of(""), Placement {}))], 300.0).size == 1
}

test "lines break at bars, and share the music evenly" {
  staff = staff_of(Part(tune_of("C ".repeat(32)), Placement {}))
  expect lay_out([staff], 600.0).map(it => (it.from, it.to)) == [(0, 64), (64, 128)]
}

test "at any width, every note is drawn in full, in order, with one mark if it's altered" (
  seed: u32,
) {
  var slow = Part(random_tune(seed, 12), Placement { is_slow: true })
  for index in 0..12 { _ = slow.alter(index, 1) }
  late = Part(random_tune(Int(seed) + 1, 20), Placement { start: 6 })
  width = 200.0 + F64(seed % 700)
  found = lay_out([staff_of(slow), staff_of(late)], width)
  for part in [slow, late] {
    all = found.flat_map(system => staff_of(part).pieces(system.from, system.to))
    wait = all.filter(it => it.start < part.placement.start)
    expect wait.all(it => it.note.pitch is none)
      and wait.sum(it => it.length) == part.placement.start
    drawn = all[wait.size..]
    expect drawn.sum(it => it.length) == part.length()
    expect drawn.filter(it => it.is_first()).map(it => it.note) == part.played()
    expect drawn.count(it => it.mark() is not none) == part.tally()
  }

  for system in found {
    places = system.columns.map(it => it.x) + [width]
    expect places == places.sorted()
  }
}
