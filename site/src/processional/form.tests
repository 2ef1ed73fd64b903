import ../matching/pairing { Instrument }
import ../matching/part { Placement }
import ../matching/samples { plain_pairing, tune_of }
import ../sound/passage { Cue }
import ./examples { mixed_meters, one_bar_each, piece_of, sample_pairing, wild_duet }
import ./model

// As in "8 of 4/4".
fn outline(piece: Processional) -> List<Text> {
  [piece.flute_alone, piece.strings_alone, piece.together, piece.closing].map(
    it => "{it.bars} of {it.signature.count()}/{it.signature.unit()}"
  )
}

fn closing_notes(piece: Processional) -> Text {
  (piece.closing.flute + piece.closing.strings)
    .map(it => piece.key.name_of(it.pitch else 0))
    .join(" over ")
}

// The ticks from the top of Together to the flute's entry, and to the strings'.
fn entries(piece: Processional) -> (Int, Int) {
  (piece.together.flute[0].start, piece.together.strings[0].start)
}

test "the sample has 26 bars of 4/4, and Together takes the strings' bar lines" {
  piece = piece_of(sample_pairing(1))
  expect outline(piece) == ["8 of 4/4", "8 of 4/4", "9 of 4/4", "1 of 4/4"]
  expect Section.all.map(it => piece.first_bar(it)) == [1, 9, 17]
  expect entries(piece) == (8, 16) and closing_notes(piece) == "D5 over D3"
}

test "a tune in 3/4 is filled out to whole bars alone, and is barred in 4/4 by its host" {
  piece = piece_of(mixed_meters())
  expect outline(piece) == ["8 of 3/4", "12 of 4/4", "12 of 4/4", "1 of 4/4"]
  expect piece.flute_alone.flute[0].start == 8
  expect entries(piece) == (16 + 12, 0) and closing_notes(piece) == "C6 over C3"
}

test "4/4 at half speed is 4/2, and so is a closing bar that follows it" {
  piece = piece_of(sample_pairing(2))
  expect outline(piece) == ["8 of 4/2", "8 of 4/4", "9 of 4/2", "1 of 4/2"]
  expect entries(piece) == (32, 16) and piece.closing.flute[0].length == 32
}

test "the flute's tune is the host if they end together" {
  expect closing_notes(piece_of(one_bar_each())) == "G5 over G3"
}

test "a tune's rests count toward its end, and its last pitch is the one before them" {
  piece = piece_of(plain_pairing(tune_of("C5:4"), tune_of("E3 r:4", meter: :three_four)))
  expect outline(piece) == ["1 of 4/4", "2 of 3/4", "2 of 3/4", "1 of 3/4"]
  expect closing_notes(piece) == "E5 over E3"
}

test "a closing note is the lower of two that are as near, unless that's out of range" {
  (flute, strings, held) =
    each(("F#5", "C3", "C5 over C3"), ("C4", "F#3", "F♯4 over F♯3"), ("C4", "B3", "B4 over B3"))
  piece = piece_of(plain_pairing(tune_of(flute), tune_of(strings), Placement { start: 4 }))
  expect closing_notes(piece) == held
}

test "there's no processional if a tune has no note" {
  (first, second) = each(("r", "C4"), ("C4:4", "r"), ("", ""))
  expect Processional.of(plain_pairing(tune_of(first), tune_of(second))) is none
}

test "the bars and the notes are those that the model gives" (seed: u32) {
  pairing = wild_duet(seed, [2, 12, 96][seed % 3])
  (piece, meant) = (piece_of(pairing), model.perform(pairing, 1))
  starts = Section.all.map(it => piece.start(it)) + [piece.closing_start()]
  expect starts == meant.starts and piece.length() == meant.end()

  var meters = List<Text>(), cues = List<Cue>()
  for at, written in [piece.flute_alone, piece.strings_alone, piece.together, piece.closing] {
    meters += List.filled(written.bars, "{written.signature.count()}/{written.signature.unit()}")
    for instrument in Instrument.all {
      for note in written.notes(instrument) {
        pitch = note.pitch else continue
        cues.push(Cue { instrument, pitch, start: starts[at] + note.start, length: note.length })
      }
    }
  }

  expect meters == meant.bars.map(it => it.meter)
  expect cues.sorted_by(it => (it.start, Int(it.instrument))) == meant.notes
}

test "a place in the score goes back for each repeat, and then on to the closing bar" {
  piece = piece_of(one_bar_each(), times: 2)
  spots = [0, 15, 16, 32, 47, 48, 63, 64, 79].map(tick => piece.spot_at(tick))
  expect spots.map(it => Int(it.section)) == [0, 0, 1, 2, 2, 2, 2, 2, 2]
  expect spots.map(it => it.tick) == [0, 15, 0, 0, 15, 0, 15, 16, 31]
  expect spots.map(it => it.round) == [1, 1, 1, 1, 1, 2, 2, 2, 2]
}
