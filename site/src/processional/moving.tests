import ../matching/part { Placement }
import ../matching/samples { plain_pairing, tune_of }
import ../music/tune { Tune }
import ../sound/midi
import ../sound/reading_back { midi_notes, midi_signs }
import ./examples { mixed_meters, piece_of, sample_pairing, wild_duet }
import ./model
import ./segment { Segment }

fn piece_moved(pairing: Pairing, move: Move) -> Processional {
  moved(pairing, piece_of(pairing), move)
}

fn first_note(piece: Processional, written: Segment, instrument: Instrument) -> Text {
  piece.key.name_of(written.notes(instrument).filter_map(it => it.pitch)[0])
}

// Where the flute and the strings begin, and then where they close.
fn outline(piece: Processional) -> Text {
  [
    first_note(piece, piece.flute_alone, :flute),
    first_note(piece, piece.strings_alone, :strings),
    first_note(piece, piece.closing, :flute),
    first_note(piece, piece.closing, :strings),
  ].join(" ")
}

// Each ringed note, after the one that it replaced.
fn rings(piece: Processional, instrument: Instrument) -> List<Text> {
  [piece.flute_alone, piece.strings_alone, piece.together, piece.closing].flat_map(written => {
    written.notes(instrument).filter_map(note => {
      "{piece.key.name_of(try note.altered_from)} {piece.key.name_of(try note.pitch)}"
    })
  })
}

test "both tunes, the closing bar and the key signature move together" {
  (rank, move, sharps, notes) = each(
    (1, 0, 2, "A5 F♯3 D5 D3"),
    (1, 1, -3, "B♭5 G3 E♭5 E♭3"),
    (1, -2, 0, "G5 E3 C5 C3"),
    (1, 4, 6, "C♯6 A♯3 F♯5 F♯3"),
    (1, 6, -4, "E♭6 C4 A♭5 A♭3"),
    (1, -6, -4, "E♭5 C3 A♭4 A♭2"),
    (1, -1, -5, "A♭5 F3 D♭5 D♭3"),
    (2, 3, -1, "A5 C4 F5 F3"),
  )
  piece = piece_moved(sample_pairing(rank), move)
  expect (piece.key.sharps, outline(piece), piece.moved_by) == (sharps, notes, move)
}

test "a ring moves with its note, and so does the pitch that was given up" {
  sample = piece_moved(sample_pairing(1), 1)
  expect rings(sample, :flute) == ["B♭5 A♭5", "B♭5 A♭5"]
  expect rings(sample, :strings).map(it => it.ends_with(" A♭3")) == [true, true]

  mixed = piece_moved(mixed_meters(), 2)
  expect mixed.key.sharps == 2 and outline(mixed) == "E5 D3 D6 D3"
  expect rings(mixed, :strings).map(it => it.ends_with(" F♯3")) == [true, true, true, true]
}

test "a move may reach either end of an instrument's range, but not pass it" {
  (instrument, note, shift, furthest) = each(
    (Instrument.flute, "D4", 0, -2),
    (Instrument.flute, "A5", 12, 3),
    (Instrument.strings, "D3", -12, -2),
    (Instrument.strings, "A5", 0, 3),
  )
  pairing = Pairing {
    ..plain_pairing(tune_of("C5"), tune_of("{note} C5"), Placement { shift }),
    flute: if instrument == :flute { :second } else { :first },
  }

  too_far = furthest + furthest.clamp(-1, 1)
  expect piece_moved(pairing, furthest).moved_by == furthest
  expect obstacle(pairing, piece_of(pairing), too_far) == Obstacle.out_of_range(instrument)
  expect piece_moved(pairing, too_far) == piece_of(pairing)
}

test "the closing bar has to be in range too" {
  pairing = plain_pairing(tune_of("F4"), tune_of("C3:2"))
  expect outline(piece_of(pairing)) == "F4 C3 C4 C3"
  expect obstacle(pairing, piece_of(pairing), -1) == Obstacle.out_of_range(:flute)
}

test "either family's refusal of a new key rules out every move" {
  (free, fixed) = (tune_of("C5"), Tune { ..tune_of("C5"), may_change_key: false })
  pairing = each(plain_pairing(free, fixed), plain_pairing(fixed, free))
  for move in -6..=6 {
    expect (obstacle(pairing, piece_of(pairing), move) == Obstacle.fixed_key) == (move != 0)
    expect piece_moved(pairing, move) == piece_of(pairing)
  }
}

test "the MIDI file has the notes and the key that the model gives" (seed: u32) {
  (pairing, times) = (wild_duet(seed, [2, 12, 96][seed % 3]), 1 + Int(seed % 2))
  piece = piece_of(pairing, times: times)
  meters = midi_signs(midi.write(piece, 104))[1..].list()
  for move in -6..=6 {
    file = midi.write(moved(pairing, piece, move), 104)
    meant = model.perform(pairing, times, move: move)
    expect midi_notes(file) == meant.notes
    expect midi_signs(file) == ["0: {meant.sharps} sharps"] + meters
  }
}
