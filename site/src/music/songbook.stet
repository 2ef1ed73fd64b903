// Traditional songs to start from. Each has its opening and its last note locked.
import ./notation
import ./tune { Meter, Pickup, Tune }

pub data Song { key title: Text, origin: Text, tune: Tune }

fn song(title: Str, origin: Str, meter: Meter, pickup: Pickup, lines: [Str]) -> Song {
  notes = notation.parse(lines.join(" ")) catch _ { panic("a song has a mistake in it") }
  Song { title, origin, tune: Tune { notes, meter, pickup } }
}

pub const songs: List<Song> = [
  song("Amazing Grace", "America", :three_four, 4, [
    "D4! | G:2! B:.5 G:.5 | B:2 A | G:2 E | D:2 D",
    "G:2 B:.5 G:.5 | B:2 A | G:3!",
  ]),
  song("Arirang", "Korea", :three_four, 0, [
    "D4:1.5! E:.5! D:.5! E:.5! | G:1.5 A:.5 G:.5 A:.5 | B A:.5 B:.5 G:.5 E:.5",
    "D:1.5 E:.5 D:.5 E:.5 | G:1.5 A:.5 G:.5 A:.5 | B:.5 A:.5 G:.5 E:.5 D:.5 E:.5",
    "G:1.5 A:.5 G | G:3!",
  ]),
  song("Au clair de la lune", "France", :four_four, 0, [
    "G4! G! G! A! | B:2 A:2 | G B A A | G:4",
    "G G G A | B:2 A:2 | G B A A | G:4!",
  ]),
  song("Auld Lang Syne", "Scotland", :four_four, 4, [
    "C4! | F:1.5! E:.5! F! A | G:1.5 F:.5 G A | F:1.5 F:.5 A C | D:3 D",
    "C:1.5 A:.5 A F | G:1.5 F:.5 G A | F:1.5 D:.5 D C | F:3!",
  ]),
  song("Brahms’s Lullaby", "Germany", :three_four, 4, [
    "E4:.5! E:.5! | G:1.5! E:.5 E | G:2 E:.5 G:.5 | C B:1.5 A:.5 | A G D:.5 E:.5",
    "F D D:.5 E:.5 | F:2 D:.5 F:.5 | B4:.5 A:.5 G B | C:2!",
  ]),
  song("Frère Jacques", "France", :four_four, 0, [
    "G4! A! B! G! | G A B G | B C D:2 | B C D:2",
    "D:.5 E:.5 D:.5 C:.5 B G | D5:.5 E:.5 D:.5 C:.5 B G | G D G:2 | G D G:2!",
  ]),
  song("Jasmine Flower", "China", :four_four, 0, [
    "F#4! F#:.5! A:.5! B:.5 D:.5 D:.5 B:.5 | A A:.5 B:.5 A:2",
    "F# F#:.5 A:.5 B:.5 D:.5 D:.5 B:.5 | A A:.5 B:.5 A:2",
    "A A A F#:.5 A:.5 | B B A:2 | F# E:.5 F#:.5 A F#:.5 E:.5 | D D:.5 E:.5 D:2!",
  ]),
  song("London Bridge", "England", :four_four, 0, [
    "A4:1.5! B:.5! A! G! | F# G A:2 | E F# G:2 | F# G A:2",
    "A:1.5 B:.5 A G | F# G A:2 | E:2 A:2 | F# D:3!",
  ]),
  song("Ode to Joy", "Germany", :four_four, 0, [
    "F#4! F#! G! A! | A G F# E | D D E F# | F#:1.5 E:.5 E:2",
    "F# F# G A | A G F# E | D D E F# | E:1.5 D:.5 D:2!",
  ]),
  song("Row, Row, Row Your Boat", "America", :six_eight, 0, [
    "C4:1.5! C:1.5! | C D:.5 E:1.5 | E D:.5 E F:.5 | G:3",
    "C:.5 C:.5 C:.5 G:.5 G:.5 G:.5 | E:.5 E:.5 E:.5 C:.5 C:.5 C:.5 | G4 F:.5 E D:.5 | C:3!",
  ]),
  song("Sakura", "Japan", :four_four, 0, [
    "A4! A! B:2! | A A B:2 | A B C B | A B:.5 A:.5 F:2",
    "E C E F | E E:.5 C:.5 B:2!",
  ]),
  song("Twinkle, Twinkle", "England", :four_four, 0, [
    "C4! C! G4! G! | A A G:2 | F F E E | D D C:2",
    "G4 G F F | E E D:2 | G G F F | E E D:2",
    "C C G4 G | A A G:2 | F F E E | D D C:2!",
  ]),
]

pub fn named(title: Str) -> Song {
  songs.first_where(it => it.title == title) else panic("no song has that title")
}

test "each song fills its bars, so no length has been mistyped" {
  for entry in songs {
    tune = entry.tune
    expect [0, tune.pickup].has(tune.length() % tune.meter.bar)
  }
}
