// A segment is a section of the processional, or its closing bar, as whole bars that both staves
// share.
import ../matching/pairing { Instrument, Pairing, Side }
import ../matching/part { Part }
import ../matching/played { Played, is_melody }
import ../music/bars { TimeSignature }
import ./section { Section }

// Its times count from its own first bar line. The score and the sound are both made from these
// lists, and only this file can make one.
pub type Segment {
  pub readonly signature: TimeSignature,
  pub readonly bars: Int,
  pub readonly flute: List<Played>,
  pub readonly strings: List<Played>,
}
  claim @bars >= 1
  claim is_melody(@flute, @bars * @signature.bar())
  claim is_melody(@strings, @bars * @signature.bar())

pub fn Segment.length(self) -> Int { @bars * @signature.bar() }

pub fn Segment.notes(self, instrument: Instrument) -> read List<Played> {
  if instrument == :flute { @flute } else { @strings }
}

// Whether the flute's notes would be from C4 to C7, or the strings' from C2 to C6, this many
// semitones higher.
pub spec fn Segment.is_in_range(self, instrument: Instrument, semitones: Int) -> Bool {
  (lowest, highest) = if instrument == :flute { (60, 96) } else { (36, 84) }
  every note in @notes(instrument) {
    if note.pitch is some(pitch) { lowest <= pitch + semitones <= highest }
  }
}

pub fn Segment.suits(self, instrument: Instrument, semitones: Int) -> Bool {
  claim result == @is_in_range(instrument, semitones)

  @notes(instrument).all(note => {
    note.pitch is not some(pitch) or instrument.lowest <= pitch + semitones <= instrument.highest
  })
}

// Whether it has another's meter, bars, rhythms, rests and rings, with every pitch this much
// higher.
pub spec fn Segment.is_above(self, other: Segment, semitones: Int) -> Bool {
  @signature == other.signature
    and @bars == other.bars
    and are_above(@flute, other.flute, semitones)
    and are_above(@strings, other.strings, semitones)
}

spec fn are_above(notes: [Played], others: [Played], semitones: Int) -> Bool {
  notes.size == others.size and every i in 0..notes.size {
    (note, other) = (notes[i], others[i])
    note == Played { ..other, pitch: note.pitch, altered_from: note.altered_from }
      and is_above(note.pitch, other.pitch, semitones)
      and is_above(note.altered_from, other.altered_from, semitones)
  }
}

spec fn is_above(pitch: Int?, other: Int?, semitones: Int) -> Bool {
  if other is some(was) { pitch is some(now) and now == was + semitones } else { pitch is none }
}

pub fn Segment.moved(self, semitones: Int) -> Segment {
  proved require @is_in_range(:flute, semitones) and @is_in_range(:strings, semitones)
  claim result.is_above(self, semitones)
  claim result.is_in_range(:flute, 0) and result.is_in_range(:strings, 0)

  Segment { ..self, flute: raised(@flute, semitones), strings: raised(@strings, semitones) }
}

fn raised(notes: [Played], semitones: Int) -> List<Played> {
  claim are_above(result, notes, semitones)

  notes.map(note => Played {
    ..note,
    pitch: note.pitch.map(it => it + semitones),
    altered_from: note.altered_from.map(it => it + semitones),
  })
}

// The tune whose meter and bar lines a section has.
fn host(pairing: Pairing, section: Section) -> read Part {
  flute = pairing.part_on(:flute)
  strings = pairing.part_on(:strings)
  match section {
    :flute => flute
    :strings => strings
    :together => if strings.end() > flute.end() { strings } else { flute }
  }
}

// Whether a segment has a tune's notes, repairs and marks as the pairing does, `delay` ticks late.
spec fn is_copied(notes: [Played], part: Part, delay: Int) -> Bool {
  played = part.played()
  notes.size == played.size and every i in 0..notes.size {
    notes[i].start == played[i].start + delay
      and notes[i] == Played { ..played[i], start: notes[i].start }
  }
}

// Whether it has the host's meter and bar lines, and the fewest bars that hold the pairing's music
// from `entry` to the host's end, if that's put `delay` ticks late.
spec fn Segment.is_barred_for(self, hosting: Part, entry: Int, delay: Int) -> Bool {
  bar = @signature.bar()
  @signature == TimeSignature { meter: hosting.tune.meter, is_slow: hosting.placement.is_slow }
    and (hosting.first_downbeat() + delay).floor_mod(bar) == 0
    and 0 <= entry + delay < bar
    and @length() - bar < hosting.end() + delay <= @length()
}

// Whether it's that section of the pairing, as README.md describes it.
pub spec fn Segment.is_section_of(self, pairing: Pairing, section: Section) -> Bool {
  (flute, strings) = (pairing.part(pairing.flute), pairing.part(pairing.flute.other()))
  delay = if section == :strings { lag(@strings, strings) } else { lag(@flute, flute) }
  match section {
    :flute => is_copied(@flute, flute, delay)
      and @strings.is_empty()
      and @is_barred_for(flute, flute.placement.start, delay)
    :strings => is_copied(@strings, strings, delay)
      and @flute.is_empty()
      and @is_barred_for(strings, strings.placement.start, delay)
    :together => is_copied(@flute, flute, delay)
      and is_copied(@strings, strings, delay)
      and @is_barred_for(
        last_to_end(pairing),
        min(flute.placement.start, strings.placement.start),
        delay,
      )
  }
}

spec fn lag(notes: [Played], part: Part) -> Int {
  (notes.first()?.start else 0) - part.placement.start
}

spec fn last_to_end(pairing: Pairing) -> Part {
  flute = pairing.part(pairing.flute)
  if flute.end() == pairing.end() { flute } else { pairing.part(pairing.flute.other()) }
}

pub fn Segment.of(pairing: Pairing, section: Section) -> Segment {
  proved require not pairing.first.tune.notes.is_empty()
    and not pairing.second.tune.notes.is_empty()
  claim result.is_section_of(pairing, section)

  flute = pairing.part_on(:flute)
  strings = pairing.part_on(:strings)
  hosting = host(pairing, section)
  entry = if section == :together {
    min(flute.placement.start, strings.placement.start)
  } else {
    hosting.placement.start
  }

  signature = hosting.signature()
  (delay, bars) = fill_out(entry, hosting.end(), hosting.first_downbeat(), signature.bar())
  Segment {
    signature,
    bars,
    flute: if section == :strings { [] } else { delayed(flute, delay) },
    strings: if section == :flute { [] } else { delayed(strings, delay) },
  }
}

// Returns the delay that puts the bar line before `entry` at tick 0, and the bars from there to
// `end`.
fn fill_out(entry: Int, end: Int, downbeat: Int, bar: Int) -> (Int, Int) {
  proved require bar > 0 and entry < end
  claim 0 <= entry + result.0 < bar and (downbeat + result.0).floor_mod(bar) == 0
  claim result.1 >= 1 and result.1 * bar - bar < end + result.0 <= result.1 * bar

  delay = -(downbeat + (entry - downbeat).floor_div(bar) * bar)
  (delay, (end + delay).ceil_div(bar))
}

fn delayed(part: Part, delay: Int) -> List<Played> {
  claim is_copied(result, part, delay)
  claim every ticks: Int {
    if part.placement.start + delay >= 0 and part.end() + delay <= ticks {
      is_melody(result, ticks)
    }
  }

  part.played().map(note => Played { ..note, start: note.start + delay })
}

// Whether it's one bar in Together's meter, in which both players hold its host's last pitch.
pub spec fn Segment.closes(self, pairing: Pairing) -> Bool {
  hosting = last_to_end(pairing)
  @bars == 1 and @signature == hosting.signature() and every side: Side {
    instrument = pairing.instrument(side)
    @notes(instrument) is [note]
      and note.start == 0
      and note.length == @signature.bar()
      and note.altered_from is none
      and note.pitch is some(pitch)
      and last_pitch(hosting) is some(held)
      and last_pitch(pairing.part(side)) is some(own)
      and is_nearest_octave(pitch, held, own, instrument)
  }
}

spec fn is_nearest_octave(pitch: Int, held: Int, own: Int, instrument: Instrument) -> Bool {
  instrument.lowest <= pitch <= instrument.highest
    and (pitch - held).floor_mod(12) == 0
    and every other in instrument.lowest..=instrument.highest {
      if (other - held).floor_mod(12) == 0 and other != pitch {
        (gap, other_gap) = (max(pitch - own, own - pitch), max(other - own, own - other))
        gap < other_gap or (gap == other_gap and pitch < other)
      }
    }
}

// It's none if a tune has no note, and the search proposes no such pairing.
pub fn Segment.closing(pairing: Pairing) -> Segment? {
  claim (result is none) == (pairing.first.tune.is_silent() or pairing.second.tune.is_silent())
  claim if result is some(bar) { bar.closes(pairing) }

  hosting = host(pairing, :together)
  held = try last_pitch(hosting)
  flute = nearest_octave(held, try last_pitch(pairing.part_on(:flute)), :flute)
  strings = nearest_octave(held, try last_pitch(pairing.part_on(:strings)), :strings)
  signature = hosting.signature()
  Segment {
    signature,
    bars: 1,
    flute: [Played.added(flute, 0, signature.bar())],
    strings: [Played.added(strings, 0, signature.bar())],
  }
}

fn last_pitch(part: Part) -> Int? {
  spec played = part.played()
  claim (result is none) == part.tune.is_silent()
  claim if result is not none {
    any at in 0..played.size {
      played[at].pitch == result
        and every later in at + 1..played.size { played[later].pitch is none }
    }
  }

  (try part.played().last_where(note => note.pitch is not none)).pitch
}

// Moves a pitch to the octave that's nearest a player's last note, and within their range.
fn nearest_octave(pitch: Int, last: Int, instrument: Instrument) -> Int {
  claim is_nearest_octave(result, pitch, last, instrument)

  nearest = last - 6 + (pitch - last + 6).floor_mod(12)
  lowest = instrument.lowest + (pitch - instrument.lowest).floor_mod(12)
  highest = instrument.highest - (instrument.highest - pitch).floor_mod(12)
  nearest.clamp(lowest, highest)
}
