import ../music/notation

fn sample(allowance: Int) -> Part {
  tune = Tune { notes: notation.parse("C4! D r E:2 F"), allowance, pickup: 4 }
  Part(tune, Placement { shift: 3, is_slow: true, start: 10 })
}

test "a whole tune is moved, slowed and delayed" {
  played = sample(0).played()
  expect played.map(it => it.pitch else 0) == [63, 65, 0, 67, 68]
  expect played.map(it => it.start) == [10, 18, 26, 34, 50]
  expect sample(0).end() == 58
}

test "an altered note remembers what it was" {
  var part = sample(2)
  expect part.alter(3, -2)
  expect part.pitches() == [63, 65, 65, 68]
  expect part.played().map(it => it.altered_from else 0) == [0, 0, 0, 67, 0]
}

test "a lock, a rest, a leap, a second change and a spent allowance are refused" {
  var part = sample(2)
  expect not part.alter(0, 1) and not part.alter(2, 1) and not part.alter(1, 3)
  expect part.alter(1, 1) and not part.alter(1, 2)
  expect part.alter(3, 2) and not part.alter(4, 1)
  expect part.tally() == 2
}

test "strong beats follow the pickup and the speed" {
  times = List.filled_by(60, i => i)
  part = sample(0)
  expect times.filter(it => part.is_downbeat(it)) == [18, 50]
  expect times.filter(it => part.is_strong_beat(it)) == [2, 18, 34, 50]
}
