// The processional's staves, for the full score or for one player.
import ../matching/pairing { Instrument }
import ../matching/played { Played, struck }
import ../processional/form { Processional }
import ../processional/section { Section }
import ../processional/segment { Segment }
import ./pieces { Clef, Staff, are_in_order }

pub table Edition | title: Str {
  full            | "Full score"
  flute           | "Flute part"
  strings         | "Strings part"
}

pub fn Edition.instruments(self) -> List<Instrument> {
  match self {
    :full => [:flute, :strings]
    :flute => [:flute]
    :strings => [:strings]
  }
}

// Each section begins a line, and the closing bar follows Together on the same staff. A tune's own
// rests are left out, so that they join the silence round them.
pub fn Edition.staff(self, piece: Processional, section: Section, instrument: Instrument) -> Staff {
  spec played = piece.segment(section)
  spec bars = played.bars + (if section == :together { piece.closing.bars } else { 0 })
  spec closing = if section == :together {
    struck(piece.closing.notes(instrument), played.length())
  } else {
    []
  }

  // The bar lines don't depend on the instrument, so both staves share them all.
  claim result.signature == played.signature and result.end == bars * played.signature.bar()
  claim every time: Int {
    result.has_bar_line(time) == (0 <= time < result.end and time % played.signature.bar() == 0)
  }

  // It has just the notes that are heard, and a repeat sign only round Together.
  claim struck(result.notes, 0) == struck(played.notes(instrument), 0) + closing
  claim are_in_order(result.notes)
  claim result.repeat_until
    == if section == :together and piece.times > 1 { some(played.length()) } else { none }

  written = piece.segment(section)
  var notes = sounding(written, instrument, 0), end = written.length()
  if section == :together {
    notes += sounding(piece.closing, instrument, end)
    end += piece.closing.length()
  }

  Staff {
    notes,
    end,
    signature: written.signature,
    downbeat: 0,
    clef: Clef.of(instrument),
    key: piece.key,
    has_meter: piece.has_new_meter(section),
    has_ghosts: false,
    joins_silent_bars: self != :full,
    repeat_until: if section == :together and piece.times > 1 { written.length() } else { none },
    is_final: section == :together,
  }
}

fn sounding(written: Segment, instrument: Instrument, delay: Int) -> List<Played> {
  spec end = delay + written.bars * written.signature.bar()
  claim struck(result, 0) == struck(written.notes(instrument), delay)
  claim are_in_order(result) and every note in result { delay <= note.start < end }

  written.notes(instrument)
    .filter(note => note.pitch is not none)
    .map(note => Played { ..note, start: note.start + delay })
}
