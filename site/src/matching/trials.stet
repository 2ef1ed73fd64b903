// The ways of placing two tunes that the search tries: every timing, in every voicing.
import json { Json }
import ../music/key { Key }
import ../music/tune { Tune, ticks_per_beat }
import ./octaves { can_fit, fits, into_range }
import ./overlap { Rhythm, has_no_rests }
import ./pairing { Instrument, Pairing, Side }
import ./part { Part, Placement, Shift }

// One tune's first downbeat comes at most sixteen beats after the other's.
const longest_delay = 64

// When each tune enters, and how fast it goes. The shifts are left to a Voicing.
pub data Timing { first: Placement, second: Placement }
pub Timing is Json

pub fn Timing.of(pairing: Pairing) -> Timing {
  Timing {
    first: Placement { ..pairing.first.placement, shift: 0 },
    second: Placement { ..pairing.second.placement, shift: 0 },
  }
}

// The timings that README.md promises to try, said without the code that finds them.
pub spec fn Timing.is_allowed_for(self, first: Tune, second: Tune) -> Bool {
  opaque

  (first_stretch, second_stretch) = (stretch_of(@first), stretch_of(@second))
  delay = @delay(first, second)
  stride = if delay >= 0 {
    first.meter.stride * first_stretch
  } else {
    second.meter.stride * second_stretch
  }

  (first.may_slow_down or not @first.is_slow)
    and (second.may_slow_down or not @second.is_slow)
    and not (@first.is_slow and @second.is_slow)
    and @first.shift == 0
    and @second.shift == 0
    and min(@first.start, @second.start) == 0
    and -64 <= delay <= 64
    and max(delay, -delay) % stride == 0
    and overlap.is_duet(Rhythm.of(first, @first), Rhythm.of(second, @second))
}

// The ticks from the first tune's first downbeat to the second's.
spec fn Timing.delay(self, first: Tune, second: Tune) -> Int {
  first_downbeat = @first.start + first.pickup * stretch_of(@first)
  second_downbeat = @second.start + second.pickup * stretch_of(@second)
  second_downbeat - first_downbeat
}

spec fn Timing.is_allowed_at_speeds_of(self, first: Part, second: Part) -> Bool {
  @is_allowed_for(first.tune, second.tune)
    and @first.is_slow == first.placement.is_slow
    and @second.is_slow == second.placement.is_slow
}

spec fn stretch_of(placement: Placement) -> Int {
  if placement.is_slow { 2 } else { 1 }
}

pub spec fn ticks_of(tune: Tune) -> Int { tune.notes.sum(note => note.length) }

// Who has the flute, and how far each tune is moved.
pub data Voicing { flute: Side, first_shift: Shift, second_shift: Shift, key: Key, strays: Int }

pub spec fn Voicing.is_allowed_for(self, first: Tune, second: Tune) -> Bool {
  (first.may_change_key or @first_shift % 12 == 0)
    and (second.may_change_key or @second_shift % 12 == 0)
    and fits(first, @first_shift, Instrument.of(:first, @flute))
    and fits(second, @second_shift, Instrument.of(:second, @flute))
}

pub fn timings(first: Tune, second: Tune) -> List<Timing> {
  claim every timing in result { timing.is_allowed_for(first, second) }
  claim every timing: Timing {
    if timing.is_allowed_for(first, second) { result.has(timing) }
  }

  claim every j in 0..result.size {
    every i in 0..j { result[i] != result[j] }
  }

  claim if can_overlap(first, second) { not result.is_empty() } by {
    some_timing_is_allowed(first, second)
  }

  (first_part, second_part) = (Part(first, Placement {}), Part(second, Placement {}))
  slow = Placement { is_slow: true }
  var found = entries(first_part, second_part)
  if second.may_slow_down { found += entries(first_part, Part(second, slow)) }
  if first.may_slow_down { found += entries(Part(first, slow), second_part) }
  found.sorted_by(timing => timing.first.start + timing.second.start)
}

// Tunes with rests, or two very short ones with different pickups, may have no timing at which they
// sound together for long enough.
pub spec fn can_overlap(first: Tune, second: Tune) -> Bool {
  has_no_rests(first)
    and has_no_rests(second)
    and (first.pickup == second.pickup
      or max(ticks_of(first), ticks_of(second)) >= 5 * ticks_per_beat)
}

proof fn some_timing_is_allowed(first: Tune, second: Tune) {
  require can_overlap(first, second)
  claim any timing: Timing { timing.is_allowed_for(first, second) }

  // The twelve lags from `earliest` on all overlap enough, and one of them is on a strong beat.
  slack = min(min(ticks_of(first), ticks_of(second)) / 3, 11)
  earliest = if ticks_of(first) >= ticks_of(second) { -slack } else { slack - 11 }
  from = earliest - first.pickup + second.pickup
  stride = if from >= 0 { first.meter.stride } else { second.meter.stride }
  lag = if first.pickup == second.pickup { 0 } else { earliest + (-from).floor_mod(stride) }
  timing = Timing {
    first: Placement { start: max(-lag, 0) },
    second: Placement { start: max(lag, 0) },
  }

  overlap.without_rests(Rhythm.of(first, timing.first), Rhythm.of(second, timing.second))
  prove timing.is_allowed_for(first, second)
}

// Nothing has been done to these parts yet, except that one may have been slowed.
spec fn are_unplaced(first: Part, second: Part) -> Bool {
  first.placement == Placement { is_slow: first.placement.is_slow }
    and second.placement == Placement { is_slow: second.placement.is_slow }
    and not (first.placement.is_slow and second.placement.is_slow)
}

// The timings at the speeds that these parts have.
fn entries(first: Part, second: Part) -> List<Timing> {
  proved require are_unplaced(first, second)
  claim every timing in result { timing.is_allowed_at_speeds_of(first, second) }
  claim every timing: Timing {
    if timing.is_allowed_at_speeds_of(first, second) { result.has(timing) }
  }

  claim every j in 0..result.size {
    every i in 0..j { result[i] != result[j] }
  }

  var found = List<Timing>()
  for delay in -longest_delay..longest_delay + 1 {
    invariant every timing in found {
      timing.is_allowed_at_speeds_of(first, second)
        and timing.delay(first.tune, second.tune) < delay
    }

    invariant every timing: Timing {
      if timing.is_allowed_at_speeds_of(first, second)
          and timing.delay(first.tune, second.tune) < delay {
        found.has(timing)
      }
    }

    if delayed(first, second, delay) is some(timing) { found.push(timing) }
  }

  found
}

// Puts the second part's first downbeat `delay` ticks after the first's. It's none unless the later
// one lands on a strong beat of the earlier, and they sound together for long enough.
fn delayed(first: Part, second: Part, delay: Int) -> Timing? {
  proved require are_unplaced(first, second) and -longest_delay <= delay <= longest_delay
  claim if result is some(timing) {
    timing.is_allowed_at_speeds_of(first, second) and timing.delay(first.tune, second.tune) == delay
  }

  claim every timing: Timing {
    if timing.is_allowed_at_speeds_of(first, second)
        and timing.delay(first.tune, second.tune) == delay {
      result == timing
    }
  }

  leader = if delay >= 0 { first } else { second }
  if not leader.is_strong_beat(leader.first_downbeat() + delay.abs()) { return none }

  lag = delay + first.first_downbeat() - second.first_downbeat()
  timing = Timing {
    first: Placement { ..first.placement, start: max(-lag, 0) },
    second: Placement { ..second.placement, start: max(lag, 0) },
  }

  is_duet = overlap.is_enough(Part(first.tune, timing.first), Part(second.tune, timing.second))
  if is_duet { timing } else { none }
}

// Either tune may move to any key while the other stays, since moving both gives no new intervals.
// The most promising come first.
pub fn voicings(first: Tune, second: Tune) -> List<Voicing> {
  proved require not first.is_silent() and not second.is_silent()
  claim every voiced in result { voiced.is_allowed_for(first, second) }
  claim not result.is_empty()
  claim every flute: Side { has_every_key(result, first, second, flute, 12) }

  found = keys_with(first, second, :first) + keys_with(first, second, :second)
  found.sorted_by(it => (it.strays, it.key.sharps.abs()))
}

fn keys_with(first: Tune, second: Tune, flute: Side) -> List<Voicing> {
  proved require not first.is_silent() and not second.is_silent()
  claim every voiced in result { voiced.is_allowed_for(first, second) }
  claim has_every_key(result, first, second, flute, 12)

  var found: List<Voicing> = [
    voicing(first, second, flute, 0, 0) else panic("any tune fits in its own key"),
  ]
  for rise in 1..12 {
    invariant has_every_key(found, first, second, flute, rise)

    if second.may_change_key and voicing(first, second, flute, 0, rise) is some(voiced) {
      found.push(voiced)
    }

    if first.may_change_key and voicing(first, second, flute, rise, 0) is some(voiced) {
      found.push(voiced)
    }
  }

  found
}

// Both tunes are tried in their own keys, and each that may move is tried at every rise below `end`
// at which it can fit its instrument.
spec fn has_every_key(all: [Voicing], first: Tune, second: Tune, flute: Side, end: Int) -> Bool {
  has_voicing(all, flute, 0, 0) and every rise in 1..end {
    (not may_rise(first, rise, Instrument.of(:first, flute)) or has_voicing(all, flute, rise, 0))
      and (not may_rise(second, rise, Instrument.of(:second, flute))
        or has_voicing(all, flute, 0, rise))
  }
}

spec fn may_rise(tune: Tune, rise: Int, instrument: Instrument) -> Bool {
  tune.may_change_key and can_fit(tune, rise, instrument)
}

spec fn has_voicing(all: [Voicing], flute: Side, first_rise: Int, second_rise: Int) -> Bool {
  any voiced in all {
    voiced.flute == flute
      and voiced.first_shift.floor_mod(12) == first_rise
      and voiced.second_shift.floor_mod(12) == second_rise
  }
}

fn voicing(first: Tune, second: Tune, flute: Side, first_rise: Int, second_rise: Int) -> Voicing? {
  proved require not first.is_silent() and not second.is_silent()
  proved require 0 <= first_rise < 12 and 0 <= second_rise < 12
  claim if result is some(voiced) {
    voiced.flute == flute
      and voiced.first_shift.floor_mod(12) == first_rise
      and voiced.second_shift.floor_mod(12) == second_rise
  }

  claim if result is none {
    (first_rise != 0 and not can_fit(first, first_rise, Instrument.of(:first, flute)))
      or (second_rise != 0 and not can_fit(second, second_rise, Instrument.of(:second, flute)))
  }

  first_shift = try into_range(first, first_rise, Instrument.of(:first, flute))
  second_shift = try into_range(second, second_rise, Instrument.of(:second, flute))
  pitches =
    first.pitches().map(it => it + first_shift) + second.pitches().map(it => it + second_shift)
  key = Key.fitting(pitches)
  Voicing { flute, first_shift, second_shift, key, strays: key.count_strays(pitches) }
}

// The pairing before any repairs.
pub fn arrange(first: Tune, second: Tune, timing: Timing, voiced: Voicing) -> Pairing {
  proved require timing.is_allowed_for(first, second) and voiced.is_allowed_for(first, second)
  claim result.is_playable()

  Pairing {
    first: Part(first, Placement { ..timing.first, shift: voiced.first_shift }),
    second: Part(second, Placement { ..timing.second, shift: voiced.second_shift }),
    flute: voiced.flute,
    key: voiced.key,
  }
}
