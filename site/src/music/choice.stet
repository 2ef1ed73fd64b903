// The pairing that a couple has settled on, and its pace.
import json { Json }
import ../matching/trials { Timing }
import ../sound/passage { Tempo }

// A pairing is remembered by its timing, so that it outlasts an edit that changes the ranks. With
// no timing, or one that isn't proposed, it's No. 1.
pub data Choice { timing: Timing? = none, tempo: Tempo = 104 }
pub Choice is Json
