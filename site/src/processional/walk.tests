import ../matching/samples { plain_pairing, tune_of }
import ./examples { one_bar_each, piece_of, sample_pairing, wild_duet }

test "a walk is minutes and seconds, from 0:20 to 5:00" {
  expect ["0:20", "1:05", "02:00", "5:00"].map(it => parse(it) else 0) == [20, 65, 120, 300]
  for wrong in ["0:19", "5:01", "1:60", "soon", "90", "1:5", "1:005", ":30", "2:", "1:00:00"] {
    expect parse(wrong) is none
  }

  for wrong in ["-1:30", "+1:30", "1:-5", "1.5:00", "1:30.5", "9".repeat(18) + ":00"] {
    expect parse(wrong) is none
  }
}

test "every walk reads back as it's shown" {
  for seconds in 20..=300 { expect parse(clock_text(seconds)) == Walk.of(seconds) }
}

// As in "4 times, to 2:00".
fn outcome(piece: Processional, walk: Walk?, pace: Pace) -> Text {
  fitted = repeated_for(piece, walk, pace)
  "{fitted.times} times, to {clock_text(seconds_in(fitted.closing_start(), pace))}"
}

test "Together is repeated until the walk is over, and no further" {
  piece = piece_of(sample_pairing(1))
  expect outcome(piece, none, 104) == "1 times, to 0:57"
  expect outcome(piece, 30, 104) == "1 times, to 0:57"
  expect outcome(piece, 120, 104) == "4 times, to 2:00"
  expect outcome(piece, 121, 104) == "5 times, to 2:20"
  expect outcome(piece_of(one_bar_each()), 300, 160) == "198 times, to 5:00"
}

test "the pace that fits is the nearest, and there may be none" {
  piece = piece_of(sample_pairing(1))
  expect nearest_pace(piece, 100, 104) == 102 and outcome(piece, 100, 102) == "3 times, to 1:41"
  expect nearest_pace(piece, 100, 102) == 102
  expect nearest_pace(piece, 90, 104) == 112 and outcome(piece, 90, 112) == "3 times, to 1:32"
  expect nearest_pace(piece, 30, 104) is none
}

// Only a link that was made by hand has an odd pace.
test "a tie goes to the slower pace, and a pace that's between two stops goes to one of them" {
  expect nearest_pace(piece_of(one_bar_each()), 60, 105) == 104
}

// The sections last 16, 4 and 16 beats.
test "a wait of exactly three seconds fits" {
  piece = piece_of(plain_pairing(tune_of("C5:6 C:6 C:4"), tune_of("C3")))
  expect outcome(piece, 33, 60) == "1 times, to 0:36"
  expect nearest_pace(piece, 33, 60) == 60 and nearest_pace(piece, 32, 60) == 62
}

test "the count and the pace are those that trying each in turn gives" (
  seed: u32,
  walk: Walk,
  current: Pace,
) {
  piece = piece_of(wild_duet(seed, [2, 12, 40][seed % 3]))
  var good = List<Int>()
  for pace in 60..=160 {
    var times = 1, beats = F64(piece.closing_start()) / 4.0
    while beats * 60.0 / F64(pace) < F64(walk) {
      times += 1
      beats += F64(piece.together.length()) / 4.0
    }

    if pace == current { expect repeated_for(piece, walk, current).times == times }
    if pace % 2 == 0 and beats * 60.0 / F64(pace) <= F64(walk + 3) { good.push(pace) }
  }

  nearest = good.min_by(pace => ((pace - current).abs(), pace))
  expect nearest_pace(piece, walk, current).map(it => Int(it)) == nearest
}
