// A loudspeaker that only keeps time, so that a test can read back what it was asked to play.
import test_tabs { wait }
import ./sound/passage { Tone }
import ./sound/speaker { Speaker }

pub data FakeSpeaker {}

pub FakeSpeaker is Speaker {
  fn now(self) -> F64? { F64(Clock.now().ms() % 10_000_000) / 1000.0 }
  fn play(self, _tone: Tone) {}
  fn silence(self) {}
}

pub fn tones() -> List<Tone> { Speaker.play.calls.map(call => call.args.tone) }

// The fake's clock moves only at the end of each wait, so this lets time pass in short steps.
pub fn listen(time: Duration) {
  for _ in 0..time.ms() / 250 { wait(250ms) }
}
