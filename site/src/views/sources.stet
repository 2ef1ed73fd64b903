// Ways to replace a whole tune: from the songbook, by typing, or with an empty staff.
import icons { Icon }
import widgets/dialog
import widgets/menus
import widgets/shortcuts
import ../matching/pairing { Side }
import ../music/losses
import ../music/notation
import ../music/songbook { Song }
import ../music/tune { Note, Tune }
import ../state/couple
import ./note_keys { strokes }

pub view Sources(side: Side, tune: Tune) {
  var is_typing = false

  action choose_song(song: Song) {
    skip if running

    question = "Replace the tune of {couple.name_of(side)} with {song.title}?"
    if await may_replace(side, question, "Replace the tune") {
      couple.replace_song(side, song.title, song.tune)
    }
  }

  action clear() {
    skip if running

    if await may_replace(side, "Clear the tune of {couple.name_of(side)}?", "Clear the tune") {
      couple.replace_song(side, "", Tune {})
    }
  }

  <div class="sources">
    <menus.Menu class="ghost" popup_label="Songs">
      view label() { <Icon name={icons.book_open}/> "Songbook" }
      for song in songbook.songs {
        <menus.MenuItem aria-label={song.title} on.click={choose_song(song)}>
          {song.title}
          <small class="muted origin">{song.origin}</small>
        </menus.MenuItem>
      }
    </menus.Menu>
    <button class="ghost" on.click={@is_typing = true}>
      <Icon name={icons.pencil}/>"Type the notes"
    </button>
    <button class="ghost" disabled={tune.notes.is_empty()} on.click={clear()}>
      <Icon name={icons.eraser}/>
      "Clear"
    </button>
    <menus.Popover class="ghost wide-only" popup_label="Shortcuts">
      view label() { <Icon name={icons.keyboard}/> "Shortcuts" }
      <p class="muted">"Click the staff, and then press:"</p>
      <shortcuts.Sheet commands={strokes}/>
    </menus.Popover>
  </div>
  if @is_typing {
    <Typing side={side} tune={tune} on.close={@is_typing = false}/>
  }
}

// This asks only if the family has work to lose.
fn may_replace(side: Side, question: Str, accept: Str) -> Bool {
  if not losses.is_own_work(couple.family(side).tune.notes) { return true }
  await dialog.confirm(
    question,
    detail: "Its notes and locks will be lost.",
    accept: accept,
    decline: "Keep the tune",
    is_destructive: true,
  )
}

view Typing(side: Side, tune: Tune, on.close) {
  var text = notation.write(tune)
  var advice = ""

  fn submit() {
    notes = notation.parse(@text) catch mistake {
      @advice = mistake.advice()
      return
    }

    couple.replace_song(side, couple.family(side).title, Tune { ..tune, notes })
    on.close()
  }

  // A stray click outside doesn't close this kind of dialog, and so doesn't lose what was typed.
  <dialog.AlertDialog aria-label="Type the notes" on.close={on.close()}>
    <form on.submit={submit()}>
      <h2>"Type the notes"</h2>
      <textarea
        aria-label="Notes"
        rows="5"
        spellcheck="false"
        value={edit @text}
        autofocus
      ></textarea>
      if not @advice.is_empty() { <p class="alert danger" role="alert">{@advice}</p> }
      <ul class="muted">
        <li><code>"C4 F#4 Bb3"</code> " are one beat each. C4 is middle C."</li>
        <li><code>"E D C"</code> " with no number go to the nearest such note."</li>
        <li><code>"G:2 A:0.5"</code> " give a length in beats."</li>
        <li><code>"r"</code> " is a rest, and " <code>"G:2!"</code> " is a locked note."</li>
      </ul>
      <footer>
        <button type="button" on.click={on.close()}>"Cancel"</button>
        <button class="primary">"Use these notes"</button>
      </footer>
    </form>
  </dialog.AlertDialog>
}
