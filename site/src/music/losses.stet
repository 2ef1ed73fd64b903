// What a family would lose if its whole tune were replaced.
import ./songbook
import ./tune { Note }

// Whether there's anything here that the songbook couldn't give back.
pub fn is_own_work(notes: [Note]) -> Bool {
  not notes.is_empty() and not songbook.songs.any(song => song.tune.notes == notes)
}

// Whether the locked notes that there were, with their pitches and lengths, are all among those
// that there are now, in order.
pub fn keeps_locks(was: [Note], now: [Note]) -> Bool {
  claim result == is_among(was.filter(note => note.is_locked), now)

  // No locked note can vanish or be unlocked unnoticed, even if it has a twin that stays.
  claim every note in was {
    if result and note.is_locked { was.count(it => it == note) <= now.count(it => it == note) }
  } by {
    among_has_as_many(was.filter(it => it.is_locked), now, note)
  }

  locked = was.filter(note => note.is_locked)
  var found = 0
  for at, note in now {
    invariant 0 <= found <= locked.size
      and is_among(locked, now) == is_among(locked[found..], now[at..])

    proof fewer_are_among(locked[found..], now[at + 1..])
    if locked.get(found) == note { found += 1 }
  }

  found == locked.size
}

// Whether some of `notes` can be struck out so as to leave `sought`.
spec fn is_among(sought: [Note], notes: [Note]) -> Bool {
  if sought.is_empty() { return true }
  first = notes.first() else return false
  is_among(sought, notes[1..]) or (first == sought[0] and is_among(sought[1..], notes[1..]))
}

// So it never hurts to take the first match.
proof fn fewer_are_among(sought: [Note], notes: [Note]) {
  claim if not sought.is_empty() and is_among(sought, notes) { is_among(sought[1..], notes) }

  if not notes.is_empty() { fewer_are_among(sought, notes[1..]) }
}

proof fn among_has_as_many(sought: [Note], notes: [Note], note: Note) {
  claim if is_among(sought, notes) {
    sought.count(it => it == note) <= notes.count(it => it == note)
  }

  if not sought.is_empty() and not notes.is_empty() {
    among_has_as_many(sought, notes[1..], note)
    among_has_as_many(sought[1..], notes[1..], note)
  }
}
