// Plays a passage into a WAV file.
import browser
import ../music/pace { Pace, seconds_per_tick }
import ./passage { Passage }
import ./synth { Hall }
import ./tone { Tone, has_exact_times, tones_of }

const sample_rate = 32_000
const bytes_per_frame = 4

// The browser works through all of a hall's notes for each moment that it records, even those that
// haven't begun. So with one hall, the time would grow as the square of the music's length.
const tones_per_hall = 16

pub fn seconds_of(music: Passage, pace: Pace) -> F64 {
  F64(music.to - music.from) * seconds_per_tick(pace) + synth.reverberation
}

pub fn record(music: Passage, pace: Pace) -> List<u8> {
  // The instruments are given each of its notes once, in order, and no others.
  claim before Hall.play(_, tone, _) {
    if has_exact_times(music) {
      music.cues.get(Hall.play.calls.size) is some(cue) and tone.sounds(cue)
    }
  }

  claim if succeeds and has_exact_times(music) { Hall.play.calls.size == music.cues.size }
  claim before Hall.play(_, _, _) { Hall.play.calls.size < tones_per_hall * Hall.new.calls.size }

  tones = tones_of(music, F64(music.from), pace, 0.1)
  var left = List.filled(frames_in(seconds_of(music, pace)), F32(0.0)), right = copy left
  for from in 0..tones.size by tones_per_hall {
    await overdub(edit left, edit right, tones[from..min(from + tones_per_hall, tones.size)])
  }

  wav(left, right)
}

// Plays some tones in a hall of their own, and adds them and their echoes to the recording.
fn overdub(edit left: [F32], edit right: [F32], tones: [Tone]) {
  begin = tones[0].at.floor()
  end = tones.map(tone => tone.at + tone.seconds).max() else panic("there's a first tone")
  seconds = end - begin + synth.release + synth.reverberation
  studio = OfflineAudioContext(2, frames_in(seconds), sample_rate)
  hall = Hall(studio)
  for tone in tones { hall.play(Tone { ..tone, at: tone.at - begin }, hall.input) }
  sound = await studio.start_rendering()
  mix(edit left[frames_in(begin)..], sound.get_channel_data(0).list())
  mix(edit right[frames_in(begin)..], sound.get_channel_data(1).list())
}

// The faint end of the last echo may not fit.
fn mix(edit track: [F32], samples: [F32]) {
  for at in 0..min(track.size, samples.size) { track[at] += samples[at] }
}

fn frames_in(seconds: F64) -> Int {
  (seconds * F64(sample_rate)).ceil().to_int() else panic("a time is finite")
}

fn wav(left: [F32], right: [F32]) -> List<u8> {
  size = left.size * bytes_per_frame
  var file = concat(["RIFF"])
  file.put_le32(u32(36 + size))
  file.extend("WAVEfmt ")
  file.put_le32(16)
  file.put_le16(1)  // The samples aren't compressed.
  file.put_le16(2)  // There are two channels.
  file.put_le32(sample_rate)
  file.put_le32(sample_rate * bytes_per_frame)
  file.put_le16(bytes_per_frame)
  file.put_le16(16)  // Each sample has this many bits.
  file.extend("data")
  file.put_le32(u32(size))
  for at in 0..left.size {
    file.put_le16(sample_bits(left[at]))
    file.put_le16(sample_bits(right[at]))
  }

  file
}

fn sample_bits(sample: F32) -> u16 {
  u16.wrap((F64(sample) * 32_767.0).to_int_clamped(-32_767, 32_767))
}
