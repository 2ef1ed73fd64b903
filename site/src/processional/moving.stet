// Moves a processional into another key, if its players and its families allow that.
import ../matching/pairing { Instrument, Pairing }
import ./form { Processional }

// In semitones.
pub type Move = Int where -6 <= it <= 6

pub const widest_move = 6

// Why a move can't be made.
pub type Obstacle = fixed_key | out_of_range(Instrument)

// `piece` is the pairing's processional, before any move.
pub fn obstacle(pairing: Pairing, piece: Processional, move: Move) -> Obstacle? {
  if move == 0 { return none }
  if not (pairing.first.tune.may_change_key and pairing.second.tune.may_change_key) {
    return Obstacle.fixed_key
  }

  if not can_play(piece, :flute, move) { return Obstacle.out_of_range(:flute) }
  if not can_play(piece, :strings, move) { return Obstacle.out_of_range(:strings) }
  none
}

fn can_play(piece: Processional, instrument: Instrument, move: Move) -> Bool {
  piece.flute_alone.suits(instrument, move)
    and piece.strings_alone.suits(instrument, move)
    and piece.together.suits(instrument, move)
    and piece.closing.suits(instrument, move)
}

// The same music in another key, or as it is if there's an obstacle.
pub fn moved(pairing: Pairing, piece: Processional, move: Move) -> Processional {
  if move == 0 or obstacle(pairing, piece, move) is not none { return piece }
  Processional {
    key: piece.key.moved(move),
    flute_alone: piece.flute_alone.moved(move),
    strings_alone: piece.strings_alone.moved(move),
    together: piece.together.moved(move),
    closing: piece.closing.moved(move),
    times: piece.times,
    moved_by: piece.moved_by + move,
  }
}
