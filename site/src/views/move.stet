// The choice of a key for the processional, and why any steps can't be chosen.
import ../matching/pairing { Pairing, Side }
import ../processional/form { Processional }
import ../processional/moving { Move, obstacle, widest_move }
import ../state/couple
import ../state/proposals

pub view MoveField(pairing: Pairing, unmoved: Processional) {
  saved_move = proposals.choice.move
  is_refused = obstacle(pairing, unmoved, saved_move) is not none

  <div class="move">
    <label>
      "Move the piece"
      <select
        aria-describedby="move-advice"
        value={saved_move}
        on.change={proposals.set_move(value)}
      >
        for move in -widest_move..=widest_move {
          <option value={move} disabled={obstacle(pairing, unmoved, move) is not none}>
            "{step_name(move)} ({unmoved.key.moved(move).signature_text()})"
          </option>
        }
      </select>
    </label>
    <p id="move-advice" role="status" class={if is_refused { "danger" } else { "muted" }}>
      if is_refused {
        "{step_name(saved_move)} can’t be used, so the piece isn’t moved. "
      }
      {advice(pairing, unmoved)}
    </p>
  </div>
}

fn step_name(move: Move) -> Text {
  if move == 0 { "No move" } else if move > 0 { "Up {move}" } else { "Down {-move}" }
}

// Explains the first step each way that can't be chosen. Those beyond it can't be either.
fn advice(pairing: Pairing, unmoved: Processional) -> Text {
  var reasons = List<Text>()
  for (way, extreme) in [(-1, "low"), (1, "high")] {
    for semitones in 1..=widest_move {
      move = Move(way * semitones)
      match obstacle(pairing, unmoved, move) else continue {
        :fixed_key => return "To move it, tick “May change key” for {keeping_their_key(pairing)}."
        :out_of_range(instrument) => {
          reasons.push("{step_name(move)} would be too {extreme} for the {instrument.name}.")
          break
        }
      }
    }
  }

  if reasons.is_empty() { "Choose the key of the hymn that follows." } else { reasons.join(" ") }
}

fn keeping_their_key(pairing: Pairing) -> Text {
  Side.all
    .filter(side => not pairing.part(side).tune.may_change_key)
    .map(side => couple.name_of(side))
    .join(" and ")
}
