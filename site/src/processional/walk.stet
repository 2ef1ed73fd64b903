// Fits a processional to the walk down the aisle.
import ../music/pace { Pace, fastest_pace, pace_step, slowest_pace }
import ./form { Processional }

// In seconds, from 0:20 to 5:00.
pub type Walk = Int where 20 <= it <= 300

// How many seconds the couple may be left waiting for the closing bar, at a pace that fits.
const longest_wait = 3

// A tick is a sixteenth note, so at a pace of 1 it would last this many seconds.
const seconds_per_slowest_tick = 15

// Reads minutes:seconds. It's none for anything else, or for a time that's out of range.
pub fn parse(text: Str) -> Walk? {
  (minutes, some(seconds)) = text.cut(':') else return none
  (whole, part) = (try minutes.parse_digits(10), try seconds.parse_digits(10))
  if seconds.size != 2 or part >= 60 { return none }
  Walk.of(try (try Int(whole).checked_mul(60)).checked_add(part))
}

pub fn clock_text(seconds: Int) -> Text { "{seconds / 60}:{(seconds % 60).zero_pad(2)}" }

// Rounded down.
pub fn seconds_in(ticks: Int, pace: Pace) -> Int { ticks * seconds_per_slowest_tick / pace }

// Whether the closing bar would begin before the walk ends, if Together were played this often.
// A beat is four ticks, and a minute has `pace` beats.
spec fn closes_early(piece: Processional, times: Int, walk: Int, pace: Int) -> Bool {
  ticks =
    piece.flute_alone.length() + piece.strings_alone.length() + times * piece.together.length()
  60 * ticks < 4 * pace * walk
}

// The same piece, with Together played as often as the walk needs.
pub fn repeated_for(piece: Processional, walk: Walk?, pace: Pace) -> Processional {
  claim result == Processional { ..piece, times: result.times }
  claim if walk is none { result.times == 1 }
  claim if walk is some(seconds) {
    not closes_early(piece, result.times, seconds, pace)
      and every fewer in 1..result.times { closes_early(piece, fewer, seconds, pace) }
  }

  // The time that the couple is shown for the closing bar is never before their walk's end.
  claim if walk is some(seconds) { seconds_in(result.closing_start(), pace) >= seconds }

  Processional { ..piece, times: walk.map(it => times_needed(piece, it, pace)) else 1 }
}

fn times_needed(piece: Processional, walk: Walk, pace: Pace) -> Int {
  ticks = (walk * pace).ceil_div(seconds_per_slowest_tick)
  max((ticks - piece.start(:together)).ceil_div(piece.together.length()), 1)
}

// Whether it's a pace of the slider at which the closing bar can begin within three seconds after
// the walk's end.
spec fn is_good_pace(piece: Processional, walk: Walk, pace: Pace) -> Bool {
  pace % 2 == 0 and 60 * repeated_for(piece, walk, pace).closing_start() <= 4 * pace * (walk + 3)
}

// The pace that fits the walk and is nearest to `current`, or the slower of two.
pub fn nearest_pace(piece: Processional, walk: Walk, current: Pace) -> Pace? {
  claim if result is none {
    every pace: Pace { not is_good_pace(piece, walk, pace) }
  }

  claim if result is some(best) {
    is_good_pace(piece, walk, best) and every pace: Pace {
      if is_good_pace(piece, walk, pace) and pace != best {
        (gap, other_gap) =
          (max(best - current, current - best), max(pace - current, current - pace))
        gap < other_gap or (gap == other_gap and best < pace)
      }
    }
  }

  for gap in 0..fastest_pace - slowest_pace + 1 {
    invariant every pace: Pace {
      if current - gap < pace < current + gap { not is_good_pace(piece, walk, pace) }
    }

    if Pace.of(current - gap) is some(slower) and fits(piece, walk, slower) { return slower }
    if Pace.of(current + gap) is some(faster) and fits(piece, walk, faster) { return faster }
  }

  none
}

fn fits(piece: Processional, walk: Walk, pace: Pace) -> Bool {
  claim result == is_good_pace(piece, walk, pace)

  ticks = repeated_for(piece, walk, pace).closing_start()
  pace % pace_step == 0 and ticks * seconds_per_slowest_tick <= (walk + longest_wait) * pace
}
