// Pairings and processionals for the tests, from the songbook or made at random.
import ../matching/pairing { Pairing }
import ../matching/samples { repaired, tune_of, wild_pairing }
import ../matching/search
import ../music/songbook
import ./form { Processional, Times }

pub fn songs_paired(first: Str, second: Str, rank: Int) -> Pairing {
  search.best_pairings(songbook.named(first).tune, songbook.named(second).tune)[rank - 1]
}

pub fn sample_pairing(rank: Int) -> Pairing {
  songs_paired("Jasmine Flower", "London Bridge", rank)
}

pub fn mixed_meters() -> Pairing { songs_paired("Amazing Grace", "Twinkle, Twinkle", 1) }

pub fn one_bar_each() -> Pairing {
  search.best_pairings(tune_of("C4 E G:2"), tune_of("E4 G C:2"))[0]
}

// Any two tunes that each have a note, placed in any way, and repaired.
pub fn wild_duet(seed: Int, most: Int) -> Pairing {
  var next = seed
  loop {
    found = wild_pairing(next, most)
    if not found.first.tune.is_silent() and not found.second.tune.is_silent() {
      return repaired(found)
    }

    next += 3
  }
}

// The same, of two tunes that may change key.
pub fn movable_duet(seed: Int, most: Int) -> Pairing {
  var next = seed
  loop {
    found = wild_duet(next, most)
    if found.first.tune.may_change_key and found.second.tune.may_change_key { return found }
    next += 3
  }
}

pub fn piece_of(pairing: Pairing, times: Times = 1) -> Processional {
  Processional { ..(Processional.of(pairing) else panic("each tune has a note")), times }
}
