// The whole piece: each tune alone, both together as often as is needed, and a closing bar.
import ../matching/pairing { Instrument, Pairing }
import ../music/key { Key }
import ./section { Section }
import ./segment { Segment }

pub type Times = Int where it >= 1

// `times` is how often Together is played, and `moved_by` is its semitones above the pairing.
pub data Processional {
  key: Key,
  flute_alone: Segment,
  strings_alone: Segment,
  together: Segment,
  closing: Segment,
  times: Times = 1,
  moved_by: Int = 0,
} where closing.signature == together.signature

// Whether an instrument could play all of its notes, this many semitones higher.
pub spec fn Processional.is_in_range(self, instrument: Instrument, semitones: Int) -> Bool {
  @flute_alone.is_in_range(instrument, semitones)
    and @strings_alone.is_in_range(instrument, semitones)
    and @together.is_in_range(instrument, semitones)
    and @closing.is_in_range(instrument, semitones)
}

pub spec fn Processional.is_playable(self, semitones: Int) -> Bool {
  @is_in_range(:flute, semitones) and @is_in_range(:strings, semitones)
}

// It's none if a tune has no note.
pub fn Processional.of(pairing: Pairing) -> Processional? {
  claim (result is none) == (pairing.first.tune.is_silent() or pairing.second.tune.is_silent())
  claim if result is some(piece) {
    piece.key == pairing.key
      and piece.flute_alone.is_section_of(pairing, :flute)
      and piece.strings_alone.is_section_of(pairing, :strings)
      and piece.together.is_section_of(pairing, :together)
      and piece.closing.closes(pairing)
      and piece.times == 1
      and piece.moved_by == 0
  }

  claim if result is some(piece) and pairing.is_playable() { piece.is_playable(0) }

  closing = try Segment.closing(pairing)
  Processional {
    key: pairing.key,
    flute_alone: Segment.of(pairing, :flute),
    strings_alone: Segment.of(pairing, :strings),
    together: Segment.of(pairing, :together),
    closing,
  }
}

pub fn Processional.segment(self, section: Section) -> read Segment {
  match section {
    :flute => @flute_alone
    :strings => @strings_alone
    :together => @together
  }
}

// Whether a section begins with a time signature. The closing bar never does.
pub fn Processional.has_new_meter(self, section: Section) -> Bool {
  match section {
    :flute => true
    :strings => @strings_alone.signature != @flute_alone.signature
    :together => @together.signature != @strings_alone.signature
  }
}

// The tick at which a section is first heard.
pub fn Processional.start(self, section: Section) -> Int {
  match section {
    :flute => 0
    :strings => @flute_alone.length()
    :together => @flute_alone.length() + @strings_alone.length()
  }
}

pub fn Processional.closing_start(self) -> Int { @start(:together) + @times * @together.length() }

pub fn Processional.length(self) -> Int { @closing_start() + @closing.length() }

// Bars are numbered as they're written, from 1.
pub fn Processional.first_bar(self, section: Section) -> Int {
  match section {
    :flute => 1
    :strings => 1 + @flute_alone.bars
    :together => 1 + @flute_alone.bars + @strings_alone.bars
  }
}

// A place in the score. `tick` counts from the top of its section, and goes on past Together's end
// into the closing bar. `round` says which time through the section it is, from 1.
pub data Spot { section: Section, tick: Int, round: Int }

// Where the music is written that's heard at a tick.
pub fn Processional.spot_at(self, tick: Int) -> Spot {
  if tick < @start(:strings) { return Spot { section: :flute, tick, round: 1 } }
  if tick < @start(:together) {
    return Spot { section: :strings, tick: tick - @start(:strings), round: 1 }
  }

  since = tick - @start(:together)
  done = min(since / @together.length(), @times - 1)
  Spot { section: :together, tick: since - done * @together.length(), round: done + 1 }
}
