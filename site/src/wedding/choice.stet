// The pairing that a couple has settled on, its pace, the length of their walk, and their move.
import json { Json }
import ../matching/trials { Timing }
import ../music/pace { Pace }
import ../processional/moving { Move }
import ../processional/walk { Walk }

// A pairing is remembered by its timing, so that it outlasts an edit that changes the ranks. With
// no timing, or one that isn't proposed, it's No. 1.
pub data Choice { timing: Timing? = none, pace: Pace = 104, walk: Walk? = none, move: Move = 0 }

// Saves and links call the pace "tempo".
pub Choice is Json { pace as "tempo" }

pub fn Choice.index_among(self, proposed: [Timing]) -> Int {
  proposed.find_where(it => it == @timing) else 0
}
