// Where a family's notes are entered, shaped and locked.
import icons { Icon }
import widgets/shortcuts
import ../matching/pairing { Side }
import ../music/editing { Edit }
import ../music/key { Key }
import ../music/tune { Length, Note, Tune, beats_text }
import ../state/couple
import ../state/player
import ./melody { Melody }
import ./note_keys { Stroke, strokes }
import ./piano { Piano }

const usual_lengths: List<Length> = [1, 2, 3, 4, 6, 8, 12, 16]

pub view Editor(side: Side, tune: Tune) {
  var listener = shortcuts.Listener()
  live cursor = couple.cursor(side)
  live selected: Note? = tune.notes.get(@cursor - 1)

  <div
    class="editor"
    on.keydown={if @listener.press(event, strokes) is some(stroke) { run(side, stroke) }}
  >
    // These come first, so that they stay under the pointer as the staff grows.
    <Piano on.press={apply(side, :add(value))}/>
    <Tools selected={@selected} on.change={apply(side, value)}/>
    <div
      class="melody"
      tabindex="0"
      role="application"
      aria-label="The tune of {couple.name_of(side)}"
    >
      <Melody
        tune={tune}
        selected={@cursor - 1}
        is_heard={player.soloist == side}
        on.pick={select(side, value + 1)}
        on.lock={
          couple.move_cursor(side, value + 1)
          apply(side, :toggle_lock)
        }
      />
    </div>
    <p class="selection" role="status">{describe(tune, @cursor)}</p>
  </div>
}

view Tools(selected: Note?, on.change: Edit) {
  <div class="tools">
    <div class="segmented" role="group" aria-label="Length">
      <small class="muted">"Beats"</small>
      for length in usual_lengths {
        <button
          aria-label={beats_text(length)}
          data-tip={beats_text(length)}
          aria-pressed={selected?.length == length}
          on.click={on.change(:set_length(length))}
        >
          {beats_text(length).cut(' ').0}
        </button>
      }
    </div>
    <div>
      <Tool label="Higher" on.click={on.change(:nudge(1))}><Icon name={icons.arrow_up}/></Tool>
      <Tool label="Lower" on.click={on.change(:nudge(-1))}><Icon name={icons.arrow_down}/></Tool>
      <Tool label="Lock or unlock" on.click={on.change(:toggle_lock)}>
        <Icon name={icons.lock}/>
      </Tool>
      <Tool label="Delete the note" on.click={on.change(:delete)}><Icon name={icons.delete}/></Tool>
      <button class="ghost" on.click={on.change(:add_rest)}>"Add a rest"</button>
    </div>
  </div>
}

view Tool(label: Str, children: view(), ...button) {
  <button class="ghost icon" aria-label={label} data-tip={label} ...>children()</button>
}

fn run(side: Side, stroke: Stroke) {
  (tune, cursor) = (couple.family(side).tune, couple.cursor(side))
  match stroke {
    :letter(semitone) => apply(side, :add(editing.nearest_pitch(tune, cursor, semitone)))
    :step(way) => select(side, cursor + way)
    :change(step) => apply(side, step)
    :resize(way) => {
      now = tune.notes.get(cursor - 1)?.length else return
      next = usual_lengths.filter(it => (it - now) * way > 0).min_by(it => (it - now).abs())
      apply(side, :set_length(next else return))
    }
  }
}

fn apply(side: Side, step: Edit) {
  if couple.edit_notes(side, step) and step is :add(_) | :nudge(_) { sound_selected(side) }
}

fn select(side: Side, cursor: Int) {
  couple.move_cursor(side, cursor)
  sound_selected(side)
}

fn sound_selected(side: Side) {
  tune = couple.family(side).tune
  player.touch(tune.notes.get(couple.cursor(side) - 1)?.pitch else return)
}

fn describe(tune: Tune, cursor: Int) -> Text {
  if tune.notes.is_empty() { return "Pick out the tune on the keys above." }
  note = tune.notes.get(cursor - 1) else return "New notes will go at the start."
  name = note.pitch.map(pitch => Key.simplest(tune.pitches()).name_of(pitch)) else "a rest"
  lock = if note.is_locked { ", locked" } else { "" }
  "Note {cursor} of {tune.notes.size}: {name} for {beats_text(note.length)}{lock}. New notes go after it."
}
