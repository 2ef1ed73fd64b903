// What a family would lose if its whole tune were replaced.
import ./songbook
import ./tune { Note }

// Whether there's anything here that the songbook couldn't give back.
pub fn is_own_work(notes: [Note]) -> Bool {
  not notes.is_empty() and not songbook.songs.any(song => song.tune.notes == notes)
}
