// The ways of placing two tunes that the search tries: every timing, in every voicing.
import ../music/key { Key }
import ../music/tune { Tune }
import ./pairing { Pairing, Side }
import ./part { Part, Placement }

// One tune's first downbeat comes at most sixteen beats after the other's.
const longest_delay = 64

// The pitches that a tune is centered on: E flat 5 for the flute, and F3 for the strings.
const flute_center = 75
const strings_center = 53

// When each tune enters, and how fast it goes. The shifts are left to a Voicing.
pub data Timing { first: Placement, second: Placement }

pub fn Timing.of(pairing: Pairing) -> Timing {
  Timing {
    first: Placement { ..pairing.first.placement, shift: 0 },
    second: Placement { ..pairing.second.placement, shift: 0 },
  }
}

pub spec fn Timing.is_allowed_for(self, first: Tune, second: Tune) -> Bool {
  (first.may_slow_down or not @first.is_slow) and (second.may_slow_down or not @second.is_slow)
}

// Who has the flute, and how far each tune is moved.
pub data Voicing { flute: Side, first_shift: Int, second_shift: Int, key: Key, strays: Int }

pub spec fn Voicing.is_allowed_for(self, first: Tune, second: Tune) -> Bool {
  (first.may_change_key or @first_shift % 12 == 0)
    and (second.may_change_key or @second_shift % 12 == 0)
}

pub fn timings(first: Tune, second: Tune) -> List<Timing> {
  claim every timing in result { timing.is_allowed_for(first, second) }

  var found = List<Timing>()
  for (first_is_slow, second_is_slow) in [(false, false), (false, true), (true, false)] {
    if first_is_slow and not first.may_slow_down { continue }
    if second_is_slow and not second.may_slow_down { continue }
    first_part = Part(first, Placement { is_slow: first_is_slow })
    second_part = Part(second, Placement { is_slow: second_is_slow })
    for delay in -longest_delay..=longest_delay {
      if delayed(first_part, second_part, delay) is some(timing) { found.push(timing) }
    }
  }

  found.sorted_by(timing => timing.first.start + timing.second.start)
}

// Puts the second part's first downbeat `delay` ticks after the first's. It's none unless the later
// one lands on a strong beat of the earlier, and they overlap for two thirds of the shorter.
// Without that rule, the way to avoid every clash would be to play one tune after the other.
fn delayed(first: Part, second: Part, delay: Int) -> Timing? {
  leader = if delay >= 0 { first } else { second }
  if not leader.is_strong_beat(leader.first_downbeat() + delay.abs()) { return none }

  lag = delay + first.first_downbeat() - second.first_downbeat()
  (first_start, second_start) = (max(-lag, 0), max(lag, 0))
  overlap = min(first_start + first.length(), second_start + second.length()) - lag.abs()
  if overlap * 3 < min(first.length(), second.length()) * 2 { return none }

  Timing {
    first: Placement { ..first.placement, start: first_start },
    second: Placement { ..second.placement, start: second_start },
  }
}

// Either tune may move to any key while the other stays, since moving both would gain nothing. The
// most promising come first.
pub fn voicings(first: Tune, second: Tune) -> List<Voicing> {
  claim every voiced in result { voiced.is_allowed_for(first, second) }

  var found = List<Voicing>()
  for flute in Side.all {
    found.push(voicing(first, second, flute, 0, 0))
    for semitones in 1..12 {
      if second.may_change_key { found.push(voicing(first, second, flute, 0, semitones)) }
      if first.may_change_key { found.push(voicing(first, second, flute, semitones, 0)) }
    }
  }

  found.sorted_by(it => (it.strays, it.key.sharps.abs()))
}

fn voicing(first: Tune, second: Tune, flute: Side, first_rise: Int, second_rise: Int) -> Voicing {
  first_shift = into_range(first, first_rise, flute == :first)
  second_shift = into_range(second, second_rise, flute == :second)
  pitches =
    first.pitches().map(it => it + first_shift) + second.pitches().map(it => it + second_shift)
  key = Key.fitting(pitches)
  Voicing { flute, first_shift, second_shift, key, strays: key.count_strays(pitches) }
}

// Adds to a rise the octaves that put a tune where its instrument sounds best.
fn into_range(tune: Tune, rise: Int, is_flute: Bool) -> Int {
  pitches = tune.pitches()
  center = if is_flute { flute_center } else { strings_center }
  gap = center - (pitches.sum() / pitches.size + rise)
  rise + 12 * (gap + 6).floor_div(12)
}

// The pairing before any repairs.
pub fn arrange(first: Tune, second: Tune, timing: Timing, voiced: Voicing) -> Pairing {
  proved require timing.is_allowed_for(first, second) and voiced.is_allowed_for(first, second)

  Pairing {
    first: Part(first, Placement { ..timing.first, shift: voiced.first_shift }),
    second: Part(second, Placement { ..timing.second, shift: voiced.second_shift }),
    flute: voiced.flute,
    key: voiced.key,
  }
}
