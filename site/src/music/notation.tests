fn pitches(text: Str) -> List<Int> { Tune { notes: parse(text) }.pitches() }

test "pitches, lengths, locks and rests are read" {
  expect parse("C4 f#4:2! |\n r:0.5 Bb3:.25") == [
    Note { pitch: 60, length: 4 },
    Note { pitch: 66, length: 8, is_locked: true },
    Note { pitch: none, length: 2 },
    Note { pitch: 58, length: 1 },
  ]
  expect parse("  ").is_empty()
}

test "a note with no octave is the nearest one" {
  expect pitches("C D G C B bb") == [60, 62, 67, 72, 71, 70]
  expect pitches("B") == [71]
  expect pitches("C4 G E♭") == [60, 55, 51]
}

test "a mistake names its word" {
  expect parse("C H4") fails Mistake.not_a_note("H4")
  expect parse("C7") fails Mistake.out_of_range("C7")
  expect parse(each("é", "Cé", "C44", ":2", "!", "C-")) fails Mistake.not_a_note(_)
  expect parse(each("C:0", "C:0.3", "C:7", "C:", "C:1e99", "C:nan")) fails Mistake.bad_length(_)
  expect parse("C ".repeat(96)).size == 96
  expect parse("C ".repeat(97)) fails Mistake.too_many
}

test "bar lines are written after the pickup" {
  tune = Tune { notes: parse("D G:2! F#:0.5 r:0.5 A"), meter: :three_four, pickup: 4 }
  expect write(tune) == "D4 | G4:2! F#4:0.5 r:0.5 | A4"
}

test "what is written reads back" (tune: Tune) {
  // A rest is never altered, so it has no lock to keep.
  kept = tune.notes.map(it => Note { ..it, is_locked: it.is_locked and it.pitch is not none })
  expect parse(write(tune)) == kept
}

test "any text is either read or refused" (text: Text) {
  _ = parse(text) catch mistake { expect not mistake.advice().is_empty() }
}
