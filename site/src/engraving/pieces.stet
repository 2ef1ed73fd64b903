// Cuts a staff's notes and silences into pieces that can each be written as one symbol.
import ../matching/part { Part, Played }
import ../music/bars { TimeSignature }
import ../music/key { Key }

// `middle` is the step of the staff's middle line, as in a Spelling.
pub table Clef | middle: Int {
  treble       | 34
  bass         | 22
}

// It runs from tick 0 to `end`, and has a bar line at `downbeat`. Any time that its notes leave
// empty is written as rests.
pub data Staff {
  notes: List<Played>,
  end: Int,
  signature: TimeSignature,
  downbeat: Int,
  clef: Clef,
  key: Key,
  // Whether it begins with its time signature.
  has_meter: Bool = true,
  // Whether an altered note has the one that was given up before it.
  has_ghosts: Bool = true,
  joins_silent_bars: Bool = false,
  // The tick of a repeat sign, which sends the players back to tick 0.
  repeat_until: Int? = none,
  // Whether the music ends here, or goes on to another section.
  is_final: Bool = true,
}

// A tune on its own bar lines, which may not be those of the tune that it's paired with.
pub fn Staff.of(part: Part, clef: Clef, key: Key) -> Staff {
  Staff {
    notes: part.played(),
    end: part.end(),
    signature: part.signature(),
    downbeat: part.first_downbeat(),
    clef,
    key,
  }
}

// All or some of a note. The pieces of one note are tied together. `silent_bars` is 0, except in a
// rest that stands for whole bars.
pub data Piece { note: Played, start: Int, length: Int, silent_bars: Int = 0 }

pub fn Piece.is_first(self) -> Bool { @start == @note.start }

pub fn Piece.is_last(self) -> Bool { @start + @length == @note.start + @note.length }

// An altered note has just one mark, however many pieces it's in.
pub fn Piece.mark(self) -> Int? {
  if @is_first() { @note.altered_from } else { none }
}

// The pitch that's drawn in gray before a piece.
pub fn Staff.given_up(self, piece: Piece) -> Int? {
  if @has_ghosts { piece.mark() } else { none }
}

const writable_lengths = [32, 24, 16, 12, 8, 6, 4, 3, 2, 1]

// The pieces from one time up to another.
pub fn Staff.pieces(self, from: Int, to: Int) -> List<Piece> {
  end = min(to, @end)
  var found = List<Piece>(), start = from
  while start < end {
    piece = @piece_at(start, end)
    start += piece.length
    found.push(piece)
  }

  found
}

fn Staff.piece_at(self, start: Int, end: Int) -> Piece {
  note = @notes.first_where(it => start < it.start + it.length) else return @rest_at(start, end)
  if start < note.start { return @rest_at(start, min(note.start, end)) }
  room = min(min(note.start + note.length, end), @bar_start(start) + @signature.bar()) - start
  length = writable_lengths.first_where(it => it <= room) else panic("one tick always fits")
  Piece { note, start, length }
}

// A rest is a whole bar or one of its usual parts, so that it doesn't hide where the beats are.
fn Staff.rest_at(self, start: Int, end: Int) -> Piece {
  (offset, bar) = (start - @bar_start(start), @signature.bar())
  if offset == 0 and end - start >= bar {
    return silence(start, if @joins_silent_bars { (end - start) / bar } else { 1 }, bar)
  }

  fits = @signature.divisions().first_where(it => offset % it == 0 and start + it <= end)
  length = fits else panic("one tick always fits")
  Piece { note: Played.added(none, start, length), start, length }
}

fn silence(start: Int, bars: Int, bar: Int) -> Piece {
  Piece {
    note: Played.added(none, start, bars * bar),
    start,
    length: bars * bar,
    silent_bars: bars,
  }
}

// When the bar that a time is in began.
pub fn Staff.bar_start(self, time: Int) -> Int {
  time - (time - @downbeat).floor_mod(@signature.bar())
}

pub fn Staff.has_bar_line(self, time: Int) -> Bool { 0 <= time < @end and @bar_start(time) == time }
