import codec
import ../matching/part { Placement }
import ../matching/samples { plain_pairing, tune_of }
import ../processional/examples { mixed_meters, one_bar_each, piece_of, sample_pairing, wild_duet }
import ../processional/model
import ./reading_back { midi_counts, midi_notes, midi_signs }

expect [127, 128, 16_384].map(it => codec.hex(wait_bytes(it))) == ["7f", "8100", "818000"]

test "a file has each tune alone, then both with the second's delay, and then the closing bar" {
  pairing = plain_pairing(tune_of("C5:2"), tune_of("C3"), Placement { start: 4 })
  expected = [
    "4d546864 00000006 0001 0003 0004",
    "4d54726b 00000019 00ff510307a120 00ff59020000 00ff580404021808 00ff2f00",
    "4d54726b 0000001f 00c049 00904850 08804800 18904850 08804800 08904850 10804800 00ff2f00",
    "4d54726b 0000001f 00c130 10913050 04813000 10913050 04813000 08913050 10813000 00ff2f00",
  ]
  expect codec.hex(write(piece_of(pairing), 120)) == expected.join("").replace(" ", "")
}

test "a file has the repeats played out" {
  expect midi_counts(write(piece_of(sample_pairing(1)), 104)) == [49, 81]
  expect midi_counts(write(piece_of(sample_pairing(1), times: 4), 104)) == [121, 201]
  expect midi_counts(write(piece_of(one_bar_each(), times: 198), 160)) == [598, 598]
}

test "a file has the key signature, and each change of meter" {
  expect midi_signs(write(piece_of(sample_pairing(1)), 104)) == ["0: 2 sharps", "0: 4/4"]
  expect midi_signs(write(piece_of(mixed_meters()), 104)) == ["0: 0 sharps", "0: 3/4", "96: 4/4"]
  expect midi_signs(write(piece_of(sample_pairing(2)), 104))[1..]
    == ["0: 4/2", "256: 4/4", "384: 4/2"]
}

test "a file reads back as the score's notes, with their repairs, key and meters" (seed: u32) {
  (pairing, times) = (wild_duet(seed, 96), 1 + Int(seed % 3))
  (file, meant) = (write(piece_of(pairing, times: times), 104), model.perform(pairing, times))
  expect midi_notes(file) == meant.notes

  var signs: List<Text> = ["0: {pairing.key.sharps} sharps"]
  for at, bar in meant.bars {
    if at == 0 or bar.meter != meant.bars[at - 1].meter { signs.push("{bar.start}: {bar.meter}") }
  }

  expect midi_signs(file) == signs
}
