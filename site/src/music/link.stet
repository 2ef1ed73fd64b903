// A wedding as text that fits in a link. The notes are in their typed form, which is far shorter
// than their JSON.
import codec
import json { Json }
import ./notation
import ./tune { Tune }
import ./wedding { Family, Wedding }

// The family's own tune has no notes.
data Packed { family: Family, notes: Text }
Packed is Json

fn pack(family: Family) -> Packed {
  Packed {
    family: Family { ..family, tune: Tune { ..family.tune, notes: [] } },
    notes: notation.write(family.tune),
  }
}

fn unpack(packed: Packed) -> Family? {
  notes = notation.parse(packed.notes) catch _ { return none }
  Family { ..packed.family, tune: Tune { ..packed.family.tune, notes } }
}

pub fn encode(entered: Wedding) -> Text {
  packed: List<Packed> = [pack(entered.first), pack(entered.second)]
  codec.base64_url(json.encode(packed))
}

// It's none if the text is damaged, as a link that was cut short would be.
pub fn decode(text: Str) -> Wedding? {
  packed = try json.try_decode<List<Packed>>(try (try codec.from_base64(text)).utf8())
  [first, second] = packed else return none
  Wedding { first: try unpack(first), second: try unpack(second) }
}

test "a link carries all that was entered" (name: Text) {
  var entered = wedding.sample_wedding
  entered.first.name = name
  entered.second.tune = Tune {
    ..entered.second.tune,
    meter: :six_eight,
    pickup: 2,
    allowance: 7,
    may_slow_down: false,
  }

  expect decode(encode(entered)) == entered
  expect decode(name) is none
}
