import ../matching/pairing { Pairing }
import ../matching/samples { plain_pairing, tune_of }
import ../processional/examples { mixed_meters, movable_duet, piece_of, wild_duet }
import ../processional/model
import ../processional/moving
import ../sound/passage { Cue }
import ./pieces { Piece }
import ./sight_reading { Habits }
import ./symbols
import ./systems

fn pieces_of(staff: Staff) -> List<Piece> { staff.pieces(0, staff.end) }

// The rests that stand for whole bars, as in "12 from 9".
fn bar_rests(edition: Edition, piece: Processional, instrument: Instrument) -> List<Text> {
  Section.all.flat_map(section => {
    staff = edition.staff(piece, section, instrument)
    pieces_of(staff).filter(it => it.silent_bars > 0).map(it => {
      "{it.silent_bars} from {piece.first_bar(section) + it.start / staff.signature.bar()}"
    })
  })
}

test "a note that crosses its host's bar line is tied" {
  staff = Edition.full.staff(piece_of(mixed_meters()), :together, :flute)
  fifth = pieces_of(staff).filter(it => it.note.index == 4)
  expect fifth.map(it => (21 + it.start / 16, it.length)) == [(23, 4), (24, 4)]
}

test "a part joins its silent bars within each section, and the full score doesn't" {
  piece = piece_of(mixed_meters())
  expect bar_rests(:flute, piece, :flute) == ["12 from 9", "1 from 21", "4 from 29"]
  expect bar_rests(:strings, piece, :strings) == ["8 from 1"]
  expect bar_rests(:full, piece, :strings) == List.filled_by(8, i => "1 from {i + 1}")
}

test "a tune's own rests are silent bars too" {
  piece = piece_of(plain_pairing(tune_of("C5:2 r:6 r:3 r:2 D:3"), tune_of("C3:6")))
  expect bar_rests(:flute, piece, :flute) == ["2 from 2", "2 from 5", "2 from 8"]
}

// Adds up a section's symbols from left to right, as a player would, without looking at their
// times. Returns each note's pitch, start and length.
fn count_out(staff: Staff, lines: [List<symbols.Symbol>], habits: Habits) -> List<(Int, Int, Int)> {
  pitches = sight_reading.pitches_on(staff, lines, habits)
  bar = 16 * staff.signature.count() / staff.signature.unit()
  var notes = List<(Int, Int, Int)>(), time = 0, is_tied = false, was_silent_bar = false
  for piece in lines.flat_map(line => line.map(it => it.piece)) {
    expect staff.has_bar_line(piece.start) == (time % bar == 0)
    if piece.silent_bars > 0 {
      expect time % bar == 0 and not (was_silent_bar and staff.joins_silent_bars)
      expect piece.silent_bars == 1 or staff.joins_silent_bars
    } else {
      expect [1, 2, 3, 4, 6, 8, 12, 16, 24, 32].has(piece.length)
        and time % bar + piece.length <= bar
    }

    if is_tied {
      notes[notes.size - 1].2 += piece.length
    } else if piece.note.pitch is not none {
      notes.push((pitches[notes.size], time, piece.length))
    }

    time += if piece.silent_bars > 0 { piece.silent_bars * bar } else { piece.length }
    is_tied = piece.note.pitch is not none and not piece.is_last()
    was_silent_bar = piece.silent_bars > 0
  }

  expect time % bar == 0 and time == staff.end
  notes
}

test "a musician who plays from the score or a part plays the processional" (seed: u32) {
  set_time_limit(120s)
  (pairing, times) = (wild_duet(seed, [3, 24][seed % 2]), 1 + Int(seed / 2 % 3))
  expect_to_be_played(pairing, times, 0, seed)
}

test "so does one who plays it in another key" (seed: u32) {
  set_time_limit(120s)
  pairing = movable_duet(seed, [3, 24][seed % 2])
  expect_to_be_played(pairing, 1 + Int(seed / 2 % 3), Int(seed % 13) - 6, seed)
}

fn expect_to_be_played(pairing: Pairing, times: Int, move: Int, seed: u32) {
  piece = moving.moved(pairing, piece_of(pairing, times: times), move)
  meant = model.perform(pairing, times, move: move)
  habits = Habits { forgets_at_line_end: seed % 5 < 2, heeds_gray_signs: false }
  for edition in Edition.all {
    for at, instrument in edition.instruments() {
      var played = List<Cue>(), begin = 0, rings = 0
      for section in Section.all {
        staves = edition.instruments().map(it => edition.staff(piece, section, it))
        layout = systems.lay_out(staves, 320.0 + F64(seed % 400), is_ragged: true)
        lines = layout.map(system => symbols.place(staves[at], system))
        expect staves[at].key.sharps == meant.sharps
        rings += lines.sum(line => line.count(it => it.piece.mark() is not none))

        // The player goes back from a repeat sign until the last time.
        notes = count_out(staves[at], lines, habits)
        if staves[at].repeat_until is some(sign) {
          for _ in 1..times {
            played += cues_of(notes.filter(it => it.1 < sign), instrument, begin)
            begin += sign
          }
        }

        played += cues_of(notes, instrument, begin)
        begin += staves[at].end
      }

      expect played == meant.notes.filter(it => it.instrument == instrument)
        and begin == meant.end()
      side = if instrument == :flute { pairing.flute } else { pairing.flute.other() }
      expect rings == 2 * pairing.part(side).tally()
    }
  }
}

fn cues_of(notes: [(Int, Int, Int)], instrument: Instrument, begin: Int) -> List<Cue> {
  notes.map(((pitch, start, length)) => Cue { instrument, pitch, start: begin + start, length })
}
