// Cuts a part's notes into pieces that can each be written as one symbol.
import ../matching/part { Part, Played }
import ../music/key { Key }

// `middle` is the step of the staff's middle line, as in a Spelling.
pub table Clef | middle: Int {
  treble       | 34
  bass         | 22
}

pub data Staff { part: Part, clef: Clef, key: Key }

// All or some of a note. The pieces of one note are tied together.
pub data Piece { note: Played, start: Int, length: Int }

pub fn Piece.is_first(self) -> Bool { @start == @note.start }

pub fn Piece.is_last(self) -> Bool { @start + @length == @note.start + @note.length }

// An altered note has just one mark, however many pieces it's in.
pub fn Piece.mark(self) -> Int? {
  if @is_first() { @note.altered_from } else { none }
}

const writable_lengths = [32, 24, 16, 12, 8, 6, 4, 3, 2, 1]

// The pieces from one time up to another.
pub fn Staff.pieces(self, from: Int, to: Int) -> List<Piece> {
  var found = List<Piece>()
  for note in @part.played() {
    var start = max(note.start, from)
    end = min(note.start + note.length, to)
    while start < end {
      room = min(end, @bar_start(start) + @part.bar()) - start
      length = writable_lengths.first_where(it => it <= room) else panic("one tick always fits")
      found.push(Piece { note, start, length })
      start += length
    }
  }

  found
}

// When the bar that a time is in began.
pub fn Staff.bar_start(self, time: Int) -> Int {
  time - (time - @part.first_downbeat()).floor_mod(@part.bar())
}

// Each staff has its own bar lines, since the tunes may differ in meter and speed.
pub fn Staff.has_bar_line(self, time: Int) -> Bool {
  @part.placement.start <= time < @part.end() and @part.is_downbeat(time)
}
