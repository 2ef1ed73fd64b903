// What the search should try, written from README.md. It mustn't call trials.stet or key.stet, or
// a delay or a key that they leave out would be missing here too.
import ../music/key { Key }
import ../music/tune { Tune }
import ./pairing { Pairing, Side }
import ./part { Part, Placement }
import ./trials { Timing, Voicing }

// The ticks from one strong beat to the next.
pub fn stride_of(tune: Tune) -> Int {
  match tune.meter {
    :two_four | :four_four => 8
    :three_four => 12
    :six_eight => 6
  }
}

// This goes through every tick at which either tune could enter, far beyond the last that's fair.
pub fn every_timing(first: Tune, second: Tune) -> List<Timing> {
  var found = List<Timing>()
  for first_is_slow in [false, true] {
    for second_is_slow in [false, true] {
      for lead in -150..=150 {
        timing = Timing {
          first: Placement { is_slow: first_is_slow, start: max(lead, 0) },
          second: Placement { is_slow: second_is_slow, start: max(-lead, 0) },
        }

        if is_fair(first, second, timing) { found.push(timing) }
      }
    }
  }

  found
}

// `sounds` says whether a note is heard at each tick of the score.
data Span { sounds: List<Bool>, downbeat: Int, stride: Int }

fn span_of(tune: Tune, placement: Placement) -> Span {
  (start, stretch) = (Int(placement.start), if placement.is_slow { 2 } else { 1 })
  var sounds = List.filled(start, false)
  for note in tune.notes {
    sounds.grow_by(stretch * note.length, note.pitch is not none)
  }

  Span { sounds, downbeat: start + stretch * tune.pickup, stride: stretch * stride_of(tune) }
}

fn is_fair(first: Tune, second: Tune, timing: Timing) -> Bool {
  if timing.first.is_slow and (timing.second.is_slow or not first.may_slow_down) { return false }
  if timing.second.is_slow and not second.may_slow_down { return false }
  (a, b) = (span_of(first, timing.first), span_of(second, timing.second))
  apart = (a.downbeat - b.downbeat).abs()
  stride = if a.downbeat < b.downbeat { a.stride } else { b.stride }
  if apart > 16 * 4 or apart % stride != 0 { return false }
  both = List.filled_by(min(a.sounds.size, b.sounds.size), at => a.sounds[at] and b.sounds[at])
  3 * both.count(it => it) >= 2 * min(a.sounds.count(it => it), b.sounds.count(it => it))
}

pub fn every_voicing(first: Tune, second: Tune) -> List<Voicing> {
  var found = List<Voicing>()
  for flute in Side.all {
    for first_shift in shifts(first, flute == :first) {
      for second_shift in shifts(second, flute == :second) {
        if first_shift % 12 != 0 and second_shift % 12 != 0 { continue }
        pitches = first.pitches().map(it => it + first_shift)
          + second.pitches().map(it => it + second_shift)
        key = shared_key(pitches)
        strays = pitches.count(it => not is_in_scale(key, it))
        found.push(Voicing { flute, first_shift, second_shift, key, strays })
      }
    }
  }

  found
}

// A tune's average pitch is from B flat 4 to A5 on the flute, and from C3 to B3 on the strings.
// Then it moves by the fewest octaves that bring it into range, if any do.
fn shifts(tune: Tune, is_flute: Bool) -> List<Int> {
  average = tune.pitches().sum() / tune.pitches().size
  lowest = if is_flute { 70 } else { 48 }
  centered = List.filled_by(12, i => lowest + i - average)
  centered.filter(it => tune.may_change_key or it % 12 == 0).filter_map(shift => {
    candidates = [0, 1, -1, 2, -2, 3, -3].map(octaves => shift + 12 * octaves)
    candidates.first_where(moved => tune.pitches().all(it => is_in_range(it + moved, is_flute)))
  })
}

pub fn is_in_range(pitch: Int, is_flute: Bool) -> Bool {
  if is_flute { 60 <= pitch <= 96 } else { 36 <= pitch <= 84 }
}

fn above_keynote(key: Key, pitch: Int) -> Int { (pitch - 7 * key.sharps).floor_mod(12) }

pub fn is_in_scale(key: Key, pitch: Int) -> Bool {
  above_keynote(key, pitch) is 0 | 2 | 4 | 5 | 7 | 9 | 11
}

fn shared_key(pitches: [Int]) -> Key {
  List
    .filled_by(12, i => Key { sharps: 6 - i })
    .sorted_by(key => {
      ending = above_keynote(key, pitches[pitches.size - 1])
      (pitches.count(it => not is_in_scale(key, it)), ending != 0, ending != 9, key.sharps.abs())
    })[0]
}

pub fn unrepaired(first: Tune, second: Tune, timing: Timing, voiced: Voicing) -> Pairing {
  Pairing {
    first: Part(first, Placement { ..timing.first, shift: voiced.first_shift }),
    second: Part(second, Placement { ..timing.second, shift: voiced.second_shift }),
    flute: voiced.flute,
    key: voiced.key,
  }
}
