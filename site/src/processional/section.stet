// The three ways in which a pairing is heard. The loop and the processional both take them in this
// order.
import ../matching/pairing { Instrument, Pairing, Side }

pub table Section | title: Str {
  flute           | "Flute alone"
  strings         | "Strings alone"
  together        | "Together"
}

// The families whose tunes are heard in it.
pub fn Section.sides(self, pairing: Pairing) -> List<Side> {
  match self {
    :flute => [pairing.side_on(:flute)]
    :strings => [pairing.side_on(:strings)]
    :together => Instrument.all.map(it => pairing.side_on(it))
  }
}
