import ../music/key { Key }
import ../music/notation
import ../music/tune { Allowance, Meter, Tune }
import ./pairing { Pairing }
import ./part { Part, Placement }

pub fn tune_of(text: Str, allowance: Allowance = 3, meter: Meter = :four_four) -> Tune {
  Tune { notes: notation.parse(text), allowance, meter }
}

// The tunes as they're written, in C major. `placement` is the second's.
pub fn plain_pairing(first: Tune, second: Tune, placement: Placement = Placement {}) -> Pairing {
  Pairing {
    first: Part(first, Placement {}),
    second: Part(second, placement),
    flute: :first,
    key: Key { sharps: 0 },
  }
}
