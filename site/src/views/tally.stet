// What each family gives up in a pairing, and the friction that's left.
import icons { Icon }
import ../matching/pairing { Concessions, Instrument, Pairing, Side }
import ../matching/part { Part }
import ../matching/played { Played }
import ../music/editing
import ../music/key { Key }
import ../music/tune { beats_text }
import ../state/couple
import ./clash_list { ClashList }

pub view Tallies(pairing: Pairing) {
  <aside aria-label="Concessions" tabindex="-1">
    for instrument in Instrument.all {
      <Tally pairing={pairing} side={pairing.side_on(instrument)}/>
    }
    <Friction pairing={pairing}/>
    <dl class="grand-total"><Entry label="Total cost" points={pairing.total()}/></dl>
  </aside>
}

view Tally(pairing: Pairing, side: Side) {
  part = pairing.part(side)
  points = Concessions.of(part)

  <div class="tally side-{side.name}">
    <h3>{couple.name_of(side)} " " <small>"on {pairing.instrument(side).name}"</small></h3>
    <dl>
      <Entry
        label="Notes altered: {part.tally()} of {part.tune.allowance} allowed"
        points={points.notes}
      />
    </dl>
    <ul>
      for note in part.played() key note.index {
        <Repair side={side} note={note} in_key={pairing.key}/>
      }
    </ul>
    <dl>
      <Entry label={key_text(part)} points={points.new_key}/>
      <Entry label={speed_text(part)} points={points.half_speed}/>
      <Entry label={entry_text(part)} points={points.waiting}/>
    </dl>
  </div>
}

view Repair(side: Side, note: Played, in_key: Key) {
  (some(was), some(pitch)) = (note.altered_from, note.pitch) else return

  <li>
    <span>"Note {note.index + 1}: {in_key.name_of(was)} → {in_key.name_of(pitch)}"</span>
    <button
      class="ghost small"
      aria-label="Lock note {note.index + 1} for {couple.name_of(side)}"
      on.click={couple.change(side, it => editing.lock(edit it.tune, note.index))}
    >
      <Icon name={icons.lock}/>
      "Lock"
    </button>
  </li>
}

view Friction(pairing: Pairing) {
  costs = pairing.costs()
  (left, before) = (pairing.clashes().size, pairing.unrepaired().clashes().size)

  <div class="friction">
    <h3>"Between them"</h3>
    <dl>
      <Entry
        label="Clashes: {left}{if before == left { "" } else { ", from {before} before repairs" }}"
        points={costs.clashes}
      />
      <Entry label="Notes outside the key: {pairing.strays()}" points={costs.strays}/>
    </dl>
    <ClashList clashes={pairing.clashes()}/>
  </div>
}

view Entry(label: Str, points: Int) {
  <div class.free={points == 0}><dt>{label}</dt><dd>"{points}"</dd></div>
}

fn key_text(part: Part) -> Text {
  // The octaves only suit a tune to its instrument, so this gives the shorter way to the new key.
  rise = (part.placement.shift + 5).floor_mod(12) - 5
  if rise == 0 { return "Keeps its key" }
  "Moves {if rise > 0 { "up" } else { "down" }} {rise.abs().with_noun("semitone", "semitones")}"
}

fn speed_text(part: Part) -> Text {
  if part.placement.is_slow { "Goes at half speed" } else { "Keeps its speed" }
}

fn entry_text(part: Part) -> Text {
  start = part.placement.start
  if start == 0 { "Starts at once" } else { "Waits {beats_text(start)}" }
}
