// A loudspeaker that only keeps time, so that a test can read back what it was asked to play.
import test_tabs { wait }
import ./sound/speaker { Speaker }
import ./sound/tone { Tone }

pub data FakeSpeaker {}

pub FakeSpeaker is Speaker {
  fn now(self) -> F64? { F64(Clock.now().ms() % 10_000_000) / 1000.0 }
  fn wake(self) {}
  fn play(self, _tone: Tone) {}
  fn silence(self) {}
}

pub fn tones() -> List<Tone> { Speaker.play.calls.map(call => call.args.tone) }

// The fake's clock moves only at the end of each wait, so this lets time pass in short steps.
pub fn listen(time: Duration) {
  for _ in 0..time.ms() / 250 { wait(250ms) }
}

// A phone's loudspeaker. A call comes ten seconds after each time that it's woken, and its clock
// then stands still until it's woken again.
pub data InterruptedSpeaker { woken_at: Moment? = none, earlier: F64 = 0.0 }

fn InterruptedSpeaker.seconds_awake(self) -> F64 {
  min(F64((Clock.now() - (@woken_at else return 0.0)).ms()) / 1000.0, 10.0)
}

fn InterruptedSpeaker.rouse(edit self) {
  if @woken_at is not none and @seconds_awake() < 10.0 { return }
  @earlier += @seconds_awake()
  @woken_at = Clock.now()
}

pub InterruptedSpeaker is Speaker {
  fn now(self) -> F64? { @earlier + @seconds_awake() }
  fn wake(edit self) { @rouse() }
  fn play(edit self, _tone: Tone) { @rouse() }
  fn silence(self) {}
}
