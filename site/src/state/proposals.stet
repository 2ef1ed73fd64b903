// The best pairings of the couple's tunes, and their choice of one, which is kept in the browser.
import storage
import ../matching/pairing { Pairing }
import ../matching/search
import ../matching/trials { Timing }
import ../music/pace { Pace }
import ../processional/form { Processional }
import ../processional/moving { Move }
import ../processional/walk { Walk }
import ../wedding/choice { Choice }
import ./couple

pub live pairings = search.best_pairings(couple.first_tune, couple.second_tune)
pub live timings = @pairings.map(it => Timing.of(it))

// It's saved apart from the tunes, so that it's no step for Undo, and clears no other tab's steps.
live saved = storage.slot("choice", Choice {})

pub live choice = @saved.value

// The pairing that's shown, which is No. 1 while none has the choice's timing.
pub live pairing_index = @choice.index_among(@timings)
pub live pairing: Pairing? = @pairings.get(@pairing_index)

// The processional in its pairing's key, and then as it's written and heard.
pub live unmoved: Processional? = fitted(@pairing, @choice)
pub live processional: Processional? = moved(@pairing, @unmoved, @choice.move)

fn fitted(pairing: Pairing?, choice: Choice) -> Processional? {
  walk.repeated_for(try Processional.of(try pairing), choice.walk, choice.pace)
}

fn moved(pairing: Pairing?, piece: Processional?, move: Move) -> Processional? {
  moving.moved(try pairing, try piece, move)
}

pub fn choose(index: Int) {
  timing = @timings.get(index)
  @saved.change(it => it.timing = timing)
}

pub fn set_pace(pace: Pace) { @saved.change(it => it.pace = pace) }

pub fn set_walk(seconds: Walk?) { @saved.change(it => it.walk = seconds) }

pub fn set_move(move: Move) { @saved.change(it => it.move = move) }

pub fn adopt(theirs: Choice) { @saved.set(theirs) }
