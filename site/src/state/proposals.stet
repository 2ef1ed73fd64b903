// The best pairings of the couple's tunes, and the one that they're looking at.
import ../matching/pairing { Pairing }
import ../matching/search
import ../matching/trials { Timing }
import ./couple

pub live pairings = search.best_pairings(couple.first_tune, couple.second_tune)

// A choice is remembered by its timing, so that it outlasts an edit that changes the ranks.
var wanted: Timing? = none

pub live chosen_index = @pairings.find_where(it => Timing.of(it) == @wanted) else 0
pub live chosen: Pairing? = @pairings.get(@chosen_index)

pub fn choose(index: Int) { @wanted = @pairings.get(index).map(it => Timing.of(it)) }
