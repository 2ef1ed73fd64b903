// Time signatures, as a score writes them.
import ./tune { Meter }

// A tune at half speed is written in notes that are twice as long, so its 4/4 is 4/2.
pub data TimeSignature { meter: Meter, is_slow: Bool }

fn TimeSignature.stretch(self) -> Int {
  if @is_slow { 2 } else { 1 }
}

pub fn TimeSignature.count(self) -> Int { @meter.count }

pub fn TimeSignature.unit(self) -> Int { @meter.unit / @stretch() }

// A bar's length in ticks.
pub fn TimeSignature.bar(self) -> Int {
  // A full bar has just what its signature says, where a whole note is sixteen ticks.
  claim result * @unit() == 16 * @count()

  @meter.bar * @stretch()
}

// The span within which short notes are joined.
pub fn TimeSignature.beam(self) -> Int { @meter.beam * @stretch() }

// The lengths that a bar divides into, from its strong beats down to one tick.
pub fn TimeSignature.divisions(self) -> List<Int> {
  [@meter.stride * @stretch(), @beam(), 2 * @stretch(), 2, 1]
}
