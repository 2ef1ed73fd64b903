// A passage's notes, timed in seconds for the speaker or a recording.
import ../matching/pairing { Instrument }
import ../music/pace { Pace, seconds_per_tick }
import ./passage { Cue, Passage }

// One note to sound. Its times are seconds on the audio clock.
pub data Tone { instrument: Instrument, pitch: Int, at: F64, seconds: F64 }

pub fn Tone.frequency(self) -> F64 { 440.0 * 2.0.pow(F64(@pitch - 69) / 12.0) }

pub spec fn Tone.sounds(self, cue: Cue) -> Bool {
  @instrument == cue.instrument and @pitch == cue.pitch
}

// Beyond this, which is some years of music, a proof can't count on a float to tell ticks apart.
pub spec fn has_exact_times(music: Passage) -> Bool { music.to <= 1_000_000_000 }

// The tones from one tick on, if that's heard at the time `begin`. A note that's already under way
// is sounded for what's left of it.
pub fn tones_of(music: Passage, from: F64, pace: Pace, begin: F64) -> List<Tone> {
  spec left = music.cues.filter(cue => F64(cue.start + cue.length) > from)
  claim result.size == left.size and every i in 0..left.size { result[i].sounds(left[i]) }

  // From the top, that's every note.
  claim if from == F64(music.from) and has_exact_times(music) {
    result.size == music.cues.size
      and every i in 0..music.cues.size { result[i].sounds(music.cues[i]) }
  }

  seconds = seconds_per_tick(pace)
  music.cues.filter(cue => F64(cue.start + cue.length) > from).map(cue => {
    start = max(F64(cue.start), from)
    Tone {
      instrument: cue.instrument,
      pitch: cue.pitch,
      at: begin + (start - from) * seconds,
      seconds: (F64(cue.start + cue.length) - start) * seconds,
    }
  })
}
