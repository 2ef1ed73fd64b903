// What the instruments play, and when.
import ../matching/pairing { Instrument, Pairing, Side }
import ../matching/part { Part }
import ../music/tune { ticks_per_beat }

// In beats a minute.
pub type Tempo = Int where 60 <= it <= 160

pub fn seconds_per_tick(tempo: Tempo) -> F64 { 60.0 / F64(tempo * ticks_per_beat) }

// The pause after a passage, in ticks.
const breath = 6

// A pairing is played in this order.
pub table Section | title: Str {
  flute           | "Flute alone"
  strings         | "Strings alone"
  together        | "Together"
}

pub data Cue { instrument: Instrument, pitch: Int, start: Int, length: Int }

// Its times are those of the score, so a tune that enters late has a late `from`. The cues are in
// order.
pub data Passage { from: Int, to: Int, cues: List<Cue> }

pub fn Section.sides(self, pairing: Pairing) -> List<Side> {
  match self {
    :flute => [pairing.flute]
    :strings => [pairing.flute.other()]
    :together => [pairing.flute, pairing.flute.other()]
  }
}

pub fn Passage.solo(part: Part, instrument: Instrument) -> Passage {
  cues = part.played().filter_map(note => {
    note.pitch.map(pitch => Cue { instrument, pitch, start: note.start, length: note.length })
  })

  Passage { from: part.placement.start, to: part.end() + breath, cues }
}

pub fn Passage.of(pairing: Pairing, section: Section) -> Passage {
  flute = Passage.solo(pairing.part(pairing.flute), :flute)
  strings = Passage.solo(pairing.part(pairing.flute.other()), :strings)
  match section {
    :flute => flute
    :strings => strings
    :together => Passage {
      from: min(flute.from, strings.from),
      to: max(flute.to, strings.to),
      cues: (flute.cues + strings.cues).sorted_by(cue => cue.start),
    }
  }
}

// One note to sound. Its times are seconds on the audio clock.
pub data Tone { instrument: Instrument, pitch: Int, at: F64, seconds: F64 }

pub fn Tone.frequency(self) -> F64 { 440.0 * 2.0.pow(F64(@pitch - 69) / 12.0) }

// The tones from one tick on, if that's heard at the time `begin`. A note that's already under way
// is sounded for what's left of it.
pub fn Passage.tones(self, from: F64, tempo: Tempo, begin: F64) -> List<Tone> {
  seconds = seconds_per_tick(tempo)
  @cues.filter(cue => F64(cue.start + cue.length) > from).map(cue => {
    start = max(F64(cue.start), from)
    Tone {
      instrument: cue.instrument,
      pitch: cue.pitch,
      at: begin + (start - from) * seconds,
      seconds: (F64(cue.start + cue.length) - start) * seconds,
    }
  })
}

// The whole processional once through, with its sections end to end.
pub fn Passage.whole(pairing: Pairing) -> Passage {
  var whole = Passage { from: 0, to: 0, cues: [] }
  for section in Section.all {
    next = Passage.of(pairing, section)
    offset = whole.to - next.from
    whole.cues += next.cues.map(cue => Cue { ..cue, start: cue.start + offset })
    whole.to = next.to + offset
  }

  whole
}
