// The processional's staves, for the full score or for one player.
import ../matching/pairing { Instrument }
import ../matching/part { Played }
import ../processional/form { Processional }
import ../sound/passage { Section }
import ./pieces { Staff }

pub table Edition | title: Str {
  full            | "Full score"
  flute           | "Flute part"
  strings         | "Strings part"
}

pub fn Edition.instruments(self) -> List<Instrument> {
  match self {
    :full => [:flute, :strings]
    :flute => [:flute]
    :strings => [:strings]
  }
}

// Each section begins a line, and the closing bar follows Together on the same staff. A tune's own
// rests are left out, so that they join the silence round them.
pub fn Edition.staff(self, piece: Processional, section: Section, instrument: Instrument) -> Staff {
  written = piece.movement(section)
  var notes = written.notes(instrument).filter(note => note.pitch is not none)
  var end = written.length()
  if section == :together {
    for note in piece.closing.notes(instrument) {
      notes.push(Played { ..note, start: end + note.start })
    }

    end += piece.closing.length()
  }

  Staff {
    notes,
    end,
    signature: written.signature,
    downbeat: 0,
    clef: if instrument == :flute { :treble } else { :bass },
    key: piece.key,
    has_meter: piece.has_new_meter(section),
    has_ghosts: false,
    joins_silent_bars: self != :full,
    repeat_until: if section == :together and piece.times > 1 { written.length() } else { none },
    is_final: section == :together,
  }
}
