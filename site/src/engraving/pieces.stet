// Cuts a staff's notes and silences into pieces that can each be written as one symbol.
import ../matching/pairing { Instrument }
import ../matching/part { Part }
import ../matching/played { Played }
import ../music/bars { TimeSignature }
import ../music/key { Key }

// `middle` is the step of the staff's middle line, as in a Spelling.
pub table Clef | middle: Int {
  treble       | 34
  bass         | 22
}

pub fn Clef.of(instrument: Instrument) -> Clef {
  if instrument == :flute { :treble } else { :bass }
}

// It runs from tick 0 to `end`, and has a bar line at `downbeat`. Any time that its notes leave
// empty is written as rests.
pub data Staff {
  notes: List<Played>,
  end: Int,
  signature: TimeSignature,
  downbeat: Int,
  clef: Clef,
  key: Key,
  // Whether it begins with its time signature.
  has_meter: Bool = true,
  // Whether an altered note has the one that was given up before it.
  has_ghosts: Bool = true,
  joins_silent_bars: Bool = false,
  // The tick of a repeat sign, which sends the players back to tick 0.
  repeat_until: Int? = none,
  // Whether the music ends here, or goes on to another section.
  is_final: Bool = true,
}

// A tune on its own bar lines, which may not be those of the tune that it's paired with.
pub fn Staff.of(part: Part, clef: Clef, key: Key) -> Staff {
  Staff {
    notes: part.played(),
    end: part.end(),
    signature: part.signature(),
    downbeat: part.first_downbeat(),
    clef,
    key,
  }
}

// All or some of a note. The pieces of one note are tied together. `silent_bars` is 0, except in a
// rest that stands for whole bars.
pub data Piece { note: Played, start: Int, length: Int, silent_bars: Int = 0 }

pub fn Piece.is_first(self) -> Bool { @start == @note.start }

pub fn Piece.is_last(self) -> Bool { @start + @length == @note.start + @note.length }

pub fn Piece.is_dotted(self) -> Bool { @silent_bars == 0 and @length % 3 == 0 }

// An altered note has just one mark, however many pieces it's in.
pub fn Piece.mark(self) -> Int? {
  if @is_first() { @note.altered_from } else { none }
}

// The pitch that's drawn in gray before a piece.
pub fn Staff.given_up(self, piece: Piece) -> Int? {
  if @has_ghosts { piece.mark() } else { none }
}

const writable_lengths = [32, 24, 16, 12, 8, 6, 4, 3, 2, 1]

// Whether a piece is whole bars of rest, or else has a length that can be written and is in one
// bar.
spec fn Staff.respects_bars(self, piece: Piece) -> Bool {
  bar = @signature.bar()
  offset = (piece.start - @downbeat).floor_mod(bar)
  piece.length > 0
    and if piece.silent_bars > 0 {
      offset == 0 and piece.length == piece.silent_bars * bar and piece.note.pitch is none
    } else {
      offset + piece.length <= bar and piece.length is 1 | 2 | 3 | 4 | 6 | 8 | 12 | 16 | 24 | 32
    }
}

// Whether a piece is some of a note at that note's time, or else a rest during which there's none.
spec fn Staff.is_true_to(self, piece: Piece) -> Bool {
  end = piece.start + piece.length
  (@notes.has(piece.note)
      and piece.note.start <= piece.start
      and end <= piece.note.start + piece.note.length)
    or (piece.note.pitch is none
      and every note in @notes { note.start + note.length <= piece.start or end <= note.start })
}

pub spec fn are_in_order(notes: [Played]) -> Bool {
  every j in 0..notes.size {
    every i in 0..j { notes[i].start <= notes[j].start }
  }
}

// The pieces from one time up to another.
pub fn Staff.pieces(self, from: Int, to: Int) -> List<Piece> {
  // They fill the time with no gap or overlap, and none crosses a bar line. So each bar is full.
  claim result.sum(piece => piece.length) == max(min(to, @end) - from, 0)
  claim every i in 0..result.size {
    result[i].start == from + result[..i].sum(piece => piece.length)
  }

  claim every piece in result { @respects_bars(piece) }
  claim if are_in_order(@notes) {
    every piece in result { @is_true_to(piece) }
  }

  end = min(to, @end)
  var found = List<Piece>(), start = from
  while start < end {
    piece = @piece_at(start, end)
    start += piece.length
    found.push(piece)
  }

  found
}

fn Staff.piece_at(self, start: Int, end: Int) -> Piece {
  proved require start < end
  claim result.start == start and start + result.length <= end and @respects_bars(result)
  claim if are_in_order(@notes) { @is_true_to(result) }

  note = @notes.first_where(it => start < it.start + it.length) else return @rest_at(start, end)
  if start < note.start { return @rest_at(start, min(note.start, end)) }
  room = min(min(note.start + note.length, end), @bar_start(start) + @signature.bar()) - start
  length = writable_lengths.first_where(it => it <= room) else panic("one tick always fits")
  Piece { note, start, length }
}

// A rest is a whole bar or one of its usual parts, so that it doesn't hide where the beats are.
fn Staff.rest_at(self, start: Int, end: Int) -> Piece {
  proved require start < end
  claim result.start == start and start + result.length <= end and @respects_bars(result)
  claim result.note.pitch is none

  (offset, bar) = (start - @bar_start(start), @signature.bar())
  if offset == 0 and end - start >= bar {
    return silence(start, if @joins_silent_bars { (end - start) / bar } else { 1 }, bar)
  }

  fits = @signature.divisions().first_where(it => offset % it == 0 and start + it <= end)
  length = fits else panic("one tick always fits")
  Piece { note: Played.added(none, start, length), start, length }
}

fn silence(start: Int, bars: Int, bar: Int) -> Piece {
  Piece {
    note: Played.added(none, start, bars * bar),
    start,
    length: bars * bar,
    silent_bars: bars,
  }
}

// When the bar that a time is in began.
pub fn Staff.bar_start(self, time: Int) -> Int {
  time - (time - @downbeat).floor_mod(@signature.bar())
}

pub fn Staff.has_bar_line(self, time: Int) -> Bool { 0 <= time < @end and @bar_start(time) == time }
