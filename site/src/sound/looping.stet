// The passages of a pairing's loop, and of a tune that's played by itself.
import ../matching/pairing { Instrument, Pairing }
import ../matching/part { Part }
import ../matching/played { struck }
import ../processional/section { Section }
import ./passage { Passage }

// The pause after each section of the loop, in ticks.
const breath = 6

pub fn solo(part: Part, instrument: Instrument) -> Passage {
  claim result.heard_on(instrument) == struck(part.played(), 0)
  claim every cue in result.cues { cue.instrument == instrument }
  claim result.from == part.placement.start and result.to == part.end() + breath

  Passage.melody(part.played(), instrument, part.placement.start, part.end() + breath)
}

spec fn part_for(instrument: Instrument, pairing: Pairing) -> Part {
  if (instrument == :flute) == (pairing.flute == :first) { pairing.first } else { pairing.second }
}

pub fn passage_of(pairing: Pairing, section: Section) -> Passage {
  // Each instrument plays exactly the notes of its staff, or is silent while the other's alone.
  claim result.heard_on(:flute)
    == if section == :strings { [] } else { struck(part_for(:flute, pairing).played(), 0) }
  claim result.heard_on(:strings)
    == if section == :flute { [] } else { struck(part_for(:strings, pairing).played(), 0) }

  flute = solo(pairing.part_on(:flute), :flute)
  strings = solo(pairing.part_on(:strings), :strings)
  match section {
    :flute => flute
    :strings => strings
    :together => Passage.together(flute, strings)
  }
}
