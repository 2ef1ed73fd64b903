// The loudspeaker is a port, so that a test can listen to what the page plays.
import browser
import ./synth { Hall }
import ./tone { Tone }

pub port Speaker {
  // The audio clock, in seconds. It's none if this browser has no sound.
  now() -> F64?

  // A phone suspends sound for a call, and the clock then stands still until it's woken. Each way
  // of asking for sound has to wake it, and none of the three goes through another:
  // - A single note, as from a piano key, is just played, so `play` wakes it too.
  // - A passage that begins is woken by `player.play_at_one_pace`, since it may open with a rest.
  // - A section that was cut off and is asked for again doesn't begin afresh, so `player.play`
  //   wakes it.
  wake()

  play(tone: Tone)

  // Stops what's sounding, and what's waiting to.
  silence()
}

// A browser allows sound only after a click or a key press, so this is made when sound is first
// asked for, by `now`, `wake` or `play`.
var hall: Hall? = none

// Every tone since the last silence goes through this, so they can all be faded at once.
var fader: GainNode? = none

fn open_hall() -> Hall? {
  if @hall is none and window.supports("AudioContext") { @hall = Hall(AudioContext()) }
  @hall
}

fn play_tone(tone: Tone) {
  room = open_hall() else return
  output = @fader else GainNode(room.context)
  output.connect(room.input)
  room.play(tone, output)
  @fader = output
  wake_hall()
}

action wake_hall() {
  overlap if running

  context = open_hall()?.context.as<AudioContext>() else return
  if context.state != :running { await context.resume() }
}

fn fade_out() {
  output = @fader.take() else return
  output.gain.set_target_at_time(0, output.context.current_time, 0.02)
}

pub data WebAudio {}

pub WebAudio is Speaker {
  fn now(self) -> F64? { open_hall()?.context.current_time }
  fn wake(self) { wake_hall() }
  fn play(self, tone: Tone) { play_tone(tone) }
  fn silence(self) { fade_out() }
}
