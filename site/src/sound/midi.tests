import codec
import ../matching/part { Placement }
import ../matching/samples { plain_pairing, repaired, tune_of, wild_pairing }
import ./reading_back { midi_notes, processional }

expect [127, 128, 16_384].map(it => codec.hex(wait_bytes(it))) == ["7f", "8100", "818000"]

test "a file has each tune alone, and then both with the second's delay" {
  pairing = plain_pairing(tune_of("C5:2"), tune_of("C3"), Placement { start: 4 })
  expected = [
    "4d546864 00000006 0001 0003 0004",
    "4d54726b 0000000b 00ff510307a120 00ff2f00",
    "4d54726b 00000017 00c049 00904850 08804800 10904850 08804800 00ff2f00",
    "4d54726b 00000017 00c130 0e913050 04813000 0a913050 04813000 00ff2f00",
  ]
  expect codec.hex(write(Passage.whole(pairing), 120)) == expected.join("").replace(" ", "")
}

test "a file reads back as the score's notes, with their repairs" (seed: u32) {
  pairing = repaired(wild_pairing(seed, 96))
  expect midi_notes(write(Passage.whole(pairing), 104)) == processional(pairing)
}
