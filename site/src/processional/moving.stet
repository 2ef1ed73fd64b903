// Moves a processional into another key, if its players and its families allow that.
import ../matching/pairing { Instrument, Pairing, Side }
import ./form { Processional }

// In semitones.
pub type Move = Int where -6 <= it <= 6

pub const widest_move = 6

// Why a move can't be made.
pub type Obstacle = fixed_key | out_of_range(Instrument)

spec fn may_change_key(pairing: Pairing) -> Bool {
  pairing.first.tune.may_change_key and pairing.second.tune.may_change_key
}

spec fn is_allowed(pairing: Pairing, piece: Processional, move: Move) -> Bool {
  move == 0 or (may_change_key(pairing) and piece.is_playable(move))
}

// `piece` is the pairing's processional, before any move.
pub fn obstacle(pairing: Pairing, piece: Processional, move: Move) -> Obstacle? {
  claim (result is none) == is_allowed(pairing, piece, move)
  claim if result is some(:fixed_key) { not may_change_key(pairing) }
  claim if result is some(:out_of_range(instrument)) { not piece.is_in_range(instrument, move) }

  if move == 0 { return none }
  if not (pairing.first.tune.may_change_key and pairing.second.tune.may_change_key) {
    return Obstacle.fixed_key
  }

  if not can_play(piece, :flute, move) { return Obstacle.out_of_range(:flute) }
  if not can_play(piece, :strings, move) { return Obstacle.out_of_range(:strings) }
  none
}

fn can_play(piece: Processional, instrument: Instrument, move: Move) -> Bool {
  piece.flute_alone.suits(instrument, move)
    and piece.strings_alone.suits(instrument, move)
    and piece.together.suits(instrument, move)
    and piece.closing.suits(instrument, move)
}

// The same music in another key, or as it is if there's an obstacle.
pub fn moved(pairing: Pairing, piece: Processional, move: Move) -> Processional {
  // Every section and the key signature move by just what the heading says, and nothing else does.
  spec semitones = if is_allowed(pairing, piece, move) { move } else { 0 }
  claim result.moved_by == piece.moved_by + semitones and result.times == piece.times
  claim result.key == piece.key.moved(semitones)
  claim result.flute_alone.is_above(piece.flute_alone, semitones)
    and result.strings_alone.is_above(piece.strings_alone, semitones)
    and result.together.is_above(piece.together, semitones)
    and result.closing.is_above(piece.closing, semitones)
  claim if semitones == 0 { result == piece }

  // No player is given a note that they can't play, and no family's refusal is overruled.
  claim if piece.is_playable(0) { result.is_playable(0) }
  claim every side: Side { pairing.part(side).tune.may_change_key or result == piece }

  // It still fits the walk.
  claim result.closing_start() == piece.closing_start() and result.length() == piece.length()

  if move == 0 or obstacle(pairing, piece, move) is not none { return piece }
  Processional {
    key: piece.key.moved(move),
    flute_alone: piece.flute_alone.moved(move),
    strings_alone: piece.strings_alone.moved(move),
    together: piece.together.moved(move),
    closing: piece.closing.moved(move),
    times: piece.times,
    moved_by: piece.moved_by + move,
  }
}
