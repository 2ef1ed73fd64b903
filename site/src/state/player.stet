// Plays the chosen pairing round and round, or the processional or one family's tune once.
import widgets/toasts
import ../matching/pairing { Side }
import ../matching/part { Part, Placement }
import ../music/pace { seconds_per_tick }
import ../processional/form { Spot }
import ../processional/section { Section }
import ../sound/looping
import ../sound/passage { Passage }
import ../sound/speaker { Speaker }
import ../sound/tone { Tone, tones_of }
import ../sound/whole_piece
import ./couple
import ./proposals

// Notes are sent this many seconds ahead, since a hidden tab's timers may run only once a second.
const lookahead = 1.5

// The first note is put off by this many seconds, so that its beginning isn't lost.
const lead_in = 0.1

// The processional's music is kept as it was when it began, so that a change can be noticed.
type Program = silence | pairing(Section) | solo(Side) | processional(Passage)

var program = Program.silence

pub live section: Section? = if @program is :pairing(part) { part } else { none }

// The family whose tune is being played as they wrote it.
pub live soloist: Side? = if @program is :solo(side) { side } else { none }

// Whether the next pairing follows this one.
pub var is_touring = false

// The tick of the passage that's being heard.
var position = 0.0

// The same in whole ticks, for views that needn't be redrawn as often.
live whole_ticks = @position.floor().to_int() else 0

pub live is_playing_processional = @program is :processional(_)

// Where the processional has got to, while it's being played.
live spot: Spot? = if @is_playing_processional {
  proposals.processional?.spot_at(@whole_ticks)
} else {
  none
}

pub live processional_section: Section? = @spot?.section
pub live round = @spot?.round else 1

// The tick of the staff that's being heard, and the same with its fraction.
pub live tick = @spot?.tick else @whole_ticks
pub live place = @position + F64(@tick - @whole_ticks)

live current: Passage? = current_passage()

// The families whose parts of the score are being heard.
pub live heard: List<Side> = match (@section, proposals.pairing) {
  (some(part), some(pairing)) => part.sides(pairing)
  else => []
}

fn current_passage() -> Passage? {
  match @program {
    :silence => none
    :pairing(part) => looping.passage_of(try proposals.pairing, part)
    :solo(side) => looping.solo(Part(couple.family(side).tune, Placement {}), :flute)
    :processional(music) => if whole_piece.passage_of(try proposals.processional) == music {
      music
    } else {
      none
    }
  }
}

pub fn play(from: Section) {
  // If a call cut this very section off, `perform` isn't restarted, and it goes on from there.
  Speaker.wake()
  @program = :pairing(from)
}

pub fn play_solo(side: Side) { @program = :solo(side) }

pub fn play_processional() {
  @program = :processional(whole_piece.passage_of(proposals.processional else return))
}

pub fn stop() { @program = :silence }

// Sounds one note, as it's entered or chosen.
pub fn touch(pitch: Int) {
  now = Speaker.now() else return
  Speaker.play(Tone { instrument: :flute, pitch, at: now + 0.02, seconds: 0.35 })
}

pub fn set_touring(is_on: Bool) { @is_touring = is_on }

task perform {
  restart on @current

  Speaker.silence()
  music = copy (@current else return stop())
  @position = F64(music.from)
  while @position < F64(music.to) {
    if not await play_at_one_pace(music) {
      toasts.show("This browser can’t make sound.", kind: :warning)
      return stop()
    }

    Speaker.silence()
  }

  move_on()
}

// Plays on from the position until the passage ends or the pace is changed. Returns false if
// there's no sound.
fn play_at_one_pace(music: Passage) -> Bool {
  // The speaker gets the passage's tones in order, with none skipped, repeated or added.
  claim tones_of.calls.size <= 1
  claim before Speaker.play(tone) {
    any tones_of(played, _, _, _) returned all {
      played == music and all.get(Speaker.play.calls.size) is some(next) and identical(tone, next)
    }
  }

  // The first note may be a long way off, and would never come due on a clock that has stopped.
  Speaker.wake()
  (pace, from) = (proposals.choice.pace, @position)
  begin = (Speaker.now() else return false) + lead_in
  tones = tones_of(music, from, pace, begin)
  var sent = 0
  while proposals.choice.pace == pace and @position < F64(music.to) {
    invariant sent == Speaker.play.calls.size

    now = Speaker.now() else return false
    @position = from + max(now - begin, 0.0) / seconds_per_tick(pace)
    while sent < tones.size and tones[sent].at <= now + lookahead {
      invariant sent == Speaker.play.calls.size

      Speaker.play(tones[sent])
      sent += 1
    }

    await sleep(30ms)
  }

  true
}

fn move_on() {
  match @section else return stop() {
    :flute => play(:strings)
    :strings => play(:together)
    :together => {
      if @is_touring {
        proposals.choose((proposals.pairing_index + 1) % proposals.pairings.size)
      }

      play(:flute)
    }
  }
}
