// The pairing that a couple has settled on, its pace, and the length of their walk.
import json { Json }
import ../matching/trials { Timing }
import ../processional/walk { Walk }
import ../sound/passage { Tempo }

// A pairing is remembered by its timing, so that it outlasts an edit that changes the ranks. With
// no timing, or one that isn't proposed, it's No. 1.
pub data Choice { timing: Timing? = none, tempo: Tempo = 104, walk: Walk? = none }
pub Choice is Json
