// The whole processional as one passage, with its repeats played out.
import ../matching/pairing { Instrument }
import ../matching/played { Heard, Played, struck }
import ../processional/form { Processional }
import ../processional/segment { Segment }
import ./passage { Cue, Passage, heard }

// What's written for an instrument in a segment that begins at the tick `start`.
spec fn written_notes(written: Segment, instrument: Instrument, start: Int) -> List<Heard> {
  struck(written.notes(instrument), start)
}

// The same for a segment that's played several times, end to end.
spec fn repeated_notes(
  written: Segment,
  instrument: Instrument,
  start: Int,
  times: Int,
) -> [Heard] {
  if times <= 0 { return [] }
  repeated_notes(written, instrument, start, times - 1)
    + written_notes(written, instrument, start + (times - 1) * written.length())
}

// An instrument's staff from top to bottom, with the repeats played out.
pub spec fn played_out(piece: Processional, instrument: Instrument) -> [Heard] {
  solos = piece.flute_alone.length() + piece.strings_alone.length()
  written_notes(piece.flute_alone, instrument, 0)
    + written_notes(piece.strings_alone, instrument, piece.flute_alone.length())
    + repeated_notes(piece.together, instrument, solos, piece.times)
    + written_notes(piece.closing, instrument, solos + piece.times * piece.together.length())
}

pub fn passage_of(piece: Processional) -> Passage {
  claim every instrument: Instrument {
    result.heard_on(instrument) == played_out(piece, instrument)
  }

  claim result.from == 0 and result.to == piece.length()

  var music = written_passage(piece.flute_alone)
  add_segment(edit music, piece.strings_alone)
  spec solos = music
  for done in 0..piece.times {
    invariant music.from == 0 and music.to == solos.to + done * piece.together.length()
    invariant every instrument: Instrument {
      music.heard_on(instrument)
        == solos.heard_on(instrument) + repeated_notes(piece.together, instrument, solos.to, done)
    }

    add_segment(edit music, piece.together)
  }

  add_segment(edit music, piece.closing)
  music
}

fn written_passage(written: Segment) -> Passage {
  claim result.from == 0 and result.to == written.length()
  claim every instrument: Instrument {
    result.heard_on(instrument) == written_notes(written, instrument, 0)
  }

  Passage.together(
    Passage.melody(written.flute, :flute, 0, written.length()),
    Passage.melody(written.strings, :strings, 0, written.length()),
  )
}

fn add_segment(edit music: Passage, written: Segment) {
  claim music.from == old music.from and music.to == old music.to + written.length()
  claim every instrument: Instrument {
    music.heard_on(instrument)
      == (old music).heard_on(instrument) + written_notes(written, instrument, old music.to)
  }

  next = written_passage(written)
  proof delays_alike(next.cues_for(:flute), written.flute, music.to)
  proof delays_alike(next.cues_for(:strings), written.strings, music.to)
  music.add(next)
}

proof fn delays_alike(cues: [Cue], notes: [Played], delay: Int) {
  require heard(cues, 0) == struck(notes, 0)
  claim heard(cues, delay) == struck(notes, delay)
}
