import ./notation { parse }

test "nothing is lost with an empty tune, or with a song just as it is in the songbook" {
  expect not is_own_work([]) and songbook.songs.all(song => not is_own_work(song.tune.notes))
  expect is_own_work(parse(each("r", "C4")))
}

test "any change to a song's notes or locks makes it the family's own" {
  song = songbook.named("Sakura").tune.notes
  for at, note in song {
    for other in [
      Note { ..note, is_locked: not note.is_locked },
      Note { ..note, pitch: 48 },
      Note { ..note, length: 1 },
    ] {
      expect is_own_work(song[..at] + [other] + song[at + 1..])
    }

    expect is_own_work(song[..at] + song[at + 1..]) and is_own_work(song + [note])
  }
}

fn keeps(was: Str, now: Str) -> Bool { keeps_locks(parse(was), parse(now)) }

test keeps {
  "C4 D", ""                      => true
  "C4! D E:2!", "C4! F G E:2! A!" => true
  "C4! E4!", "E4! C4! E4!"        => true
  "C4! D E:2!", "C4! D E:2"       => false
  "C4! D E:2!", "C4! D E!"        => false
  "C4!", "C5!"                    => false
  "C4! E4!", "E4! C4!"            => false
  "C4! C4!", "C4! C4"             => false
  "C4!", ""                       => false
}
