// A wedding and the couple's choice, as text that fits in a link. The notes are in their typed
// form, which is far shorter than their JSON.
import codec
import json { Json }
import ../music/notation
import ../music/tune { Tune }
import ./choice { Choice }
import ./wedding { Family, Wedding }

pub data Contents { entered: Wedding, choice: Choice }

// The family's own tune has no notes.
data Packed { family: Family, notes: Text }
Packed is Json

data Parcel { families: List<Packed>, choice: Choice }
Parcel is Json

fn pack(family: Family) -> Packed {
  Packed {
    family: Family { ..family, tune: Tune { ..family.tune, notes: [] } },
    notes: notation.write(family.tune),
  }
}

fn unpack(packed: Packed) -> Family? {
  notes = notation.parse(packed.notes) catch _ { return none }
  Family { ..packed.family, tune: Tune { ..packed.family.tune, notes } }
}

pub fn encode(sent: Contents) -> Text {
  families: List<Packed> = [pack(sent.entered.first), pack(sent.entered.second)]
  codec.base64_url(json.encode(Parcel { families, choice: sent.choice }))
}

// It's none if the text is damaged, as a link that was cut short would be.
pub fn decode(text: Str) -> Contents? {
  parcel = try read_parcel(try (try codec.from_base64(text)).utf8())
  [first, second] = parcel.families else return none
  Contents {
    entered: Wedding { first: try unpack(first), second: try unpack(second) },
    choice: parcel.choice,
  }
}

// An older link has just the list of families.
fn read_parcel(text: Str) -> Parcel? {
  families = json.try_decode<List<Packed>>(text) else return json.try_decode<Parcel>(text)
  Parcel { families, choice: Choice {} }
}

test "a link carries all that was entered" (name: Text, choice: Choice) {
  var entered = wedding.sample_wedding
  entered.first.name = name
  entered.second.tune = Tune {
    ..entered.second.tune,
    meter: :six_eight,
    pickup: 2,
    allowance: 7,
    may_slow_down: false,
  }

  sent = Contents { entered, choice }
  text = encode(sent)
  expect decode(text) == sent and decode(text[..text.size - 4]) is none
  expect decode(name) is none
}
