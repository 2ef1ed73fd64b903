const c_major = Key { sharps: 0 }

test "a scale has its own seven notes" {
  octave = List.filled_by(12, i => 60 + i)
  expect octave.filter(it => c_major.has(it)) == [60, 62, 64, 65, 67, 69, 71]
  expect octave.filter(it => Key { sharps: 2 }.has(it)) == [61, 62, 64, 66, 67, 69, 71]
  expect octave.filter(it => Key { sharps: -2 }.has(it)) == [60, 62, 63, 65, 67, 69, 70]
}

test "the key that fits is chosen" {
  expect Key.fitting([]) == c_major
  expect Key.fitting([62, 66, 69, 73]).sharps == 2
  expect Key.fitting([65, 69, 70]).sharps == -2
}

test "where several keys fit, the last note decides" {
  expect Key.fitting([67, 69, 71, 74]).sharps == 2
  expect Key.fitting([74, 71, 69, 67]).sharps == 1
  expect Key.fitting([65, 69, 62]).sharps == -1
}

test "a step goes to the next note of the scale" {
  expect (c_major.step_from(64, 1), c_major.step_from(64, -1)) == (1, -2)
  expect (c_major.step_from(66, 1), c_major.step_from(66, -1)) == (1, -1)
}

test "a pitch is named for its key" {
  expect [60, 66, 70, 59].map(it => c_major.name_of(it)) == ["C4", "F♯4", "B♭4", "B3"]
  expect Key { sharps: 6 }.name_of(65) == "E♯4"
  expect Key { sharps: -5 }.name_of(59) == "C♭4"
  expect c_major.name_of(11) == "B-1" and Key { sharps: 6 }.name_of(12) == "B♯-1"
}

test "a spelling gives its pitch back, and needs an accidental only outside the scale" {
  key = Key { sharps: each(-5..7) }
  for pitch in 0..128 {
    spelling = key.spell(pitch)
    natural =
      [0, 2, 4, 5, 7, 9, 11][spelling.step.floor_mod(7)] + 12 * (spelling.step.floor_div(7) + 1)
    expect natural + spelling.accidental == pitch and spelling.accidental.abs() <= 1
    expect key.has(pitch) == (spelling.accidental == key.accidental_at(spelling.step))
  }
}
