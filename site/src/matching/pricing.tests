// What a pairing costs, and the least that repairs can make it cost, written from README.md. It
// goes tick by tick, and mustn't call the code that finds clashes, costs or repairs.
import ./model { is_in_range, is_in_scale, stride_of }
import ./pairing { Costs, Pairing }
import ./part { Part }

// What one part is doing at a tick. `index` is the place of the note in its tune.
data Tick { index: Int = -1, pitch: Int? = none, is_strong: Bool = false, is_down: Bool = false }

fn ticks_of(part: Part) -> List<Tick> {
  (tune, stretch) = (part.tune, if part.placement.is_slow { 2 } else { 1 })
  bar = 16 * tune.meter.count / tune.meter.unit
  var ticks = List.filled(part.placement.start, Tick {}), time = -stretch * tune.pickup
  for index, note in tune.notes {
    for _ in 0..note.length * stretch {
      ticks.push(Tick {
        index,
        pitch: note.pitch.map(it => it + part.placement.shift + part.alterations[index]),
        is_strong: time % (stretch * stride_of(tune)) == 0,
        is_down: time % (stretch * bar) == 0,
      })

      time += 1
    }
  }

  ticks
}

// A strong beat at which both parts sound. Each array has the first's, and then the second's.
data Beat { indexes: [Int; 2], pitches: [Int; 2], weight: Int }

fn beats_of(pairing: Pairing) -> List<Beat> {
  (firsts, seconds) = (ticks_of(pairing.first), ticks_of(pairing.second))
  var beats = List<Beat>()
  for time in 0..min(firsts.size, seconds.size) {
    (a, b) = (firsts[time], seconds[time])
    if not (a.is_strong or b.is_strong) { continue }
    beats.push(Beat {
      indexes: [a.index, b.index],
      pitches: [a.pitch else continue, b.pitch else continue],
      weight: if a.is_down or b.is_down { 2 } else { 1 },
    })
  }

  beats
}

fn Beat.cost(self, alterations: [Int; 2]) -> Int {
  @weight * match (@pitches[0] + alterations[0] - @pitches[1] - alterations[1]).abs() % 12 {
    1 | 6 | 11 => 4
    2 | 10 => 3
    5 => 1
    else => 0
  }
}

fn conceded(part: Part) -> Int {
  2 * part.alterations.count(it => it != 0)
    + (if part.placement.shift % 12 == 0 { 0 } else { 1 })
    + (if part.placement.is_slow { 2 } else { 0 })
    + part.placement.start / 16
}

fn strays_in(part: Part, pairing: Pairing) -> Int {
  outside =
    ticks_of(part).filter(it => it.pitch is some(pitch) and not is_in_scale(pairing.key, pitch))
  Set.of(outside.map(it => it.index)).size
}

pub fn costs_of(pairing: Pairing) -> Costs {
  Costs {
    clashes: beats_of(pairing).sum(it => it.cost([0, 0])),
    strays: strays_in(pairing.first, pairing) + strays_in(pairing.second, pairing),
    first: conceded(pairing.first),
    second: conceded(pairing.second),
  }
}

// All that later beats need to know of the repairs so far: how the sounding notes have moved, and
// how many notes each family has given up.
data Repairs { alterations: [Int; 2] = [0, 0], counts: [Int; 2] = [0, 0] }

// The lowest total that repairs can give a pairing, and the fewest repairs that give it.
pub fn cheapest_repairs(plain: Pairing) -> (Int, Int) {
  (beats, costs) = (beats_of(plain), costs_of(plain))
  var totals = Map<Repairs, Int>()
  totals[Repairs {}] = costs.strays + costs.first + costs.second
  for at, beat in beats {
    for side in 0..2 {
      index = beat.indexes[side]
      if at > 0 and beats[at - 1].indexes[side] == index { continue }
      clashes = beats.any(it => it.indexes[side] == index and it.cost([0, 0]) > 0)
      totals = after_new_note(totals, plain, beat, side, clashes)
    }

    totals = Map.of(totals.keys(), it => (it, totals[it] + beat.cost(it.alterations)))
  }

  totals.map((repairs, total) => (total, repairs.counts[0] + repairs.counts[1])).sorted()[0]
}

fn after_new_note(
  totals: Map<Repairs, Int>,
  plain: Pairing,
  beat: Beat,
  side: Int,
  clashes: Bool,
) -> Map<Repairs, Int> {
  (tune, pitch) = (if side == 0 { plain.first.tune } else { plain.second.tune }, beat.pitches[side])
  may_alter = clashes and not tune.notes[beat.indexes[side]].is_locked
  steps = [-1, 1].map(way => if is_in_scale(plain.key, pitch + way) { way } else { 2 * way })
  is_flute = Int(plain.flute) == side
  price = if is_in_scale(plain.key, pitch) { 2 } else { 2 - 1 }
  var next = Map<Repairs, Int>()
  for repairs, total in totals {
    var further = repairs
    further.alterations[side] = 0
    keep_lower(edit next, further, total)
    if not may_alter or repairs.counts[side] == tune.allowance { continue }
    further.counts[side] += 1
    for step in steps {
      if not is_in_range(pitch + step, is_flute) { continue }
      further.alterations[side] = step
      keep_lower(edit next, further, total + price)
    }
  }

  next
}

fn keep_lower(edit totals: Map<Repairs, Int>, repairs: Repairs, total: Int) {
  totals[repairs] = min(totals.get(repairs) else total, total)
}
