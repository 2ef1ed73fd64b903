// Ways to replace a whole tune: from the songbook, by typing, or with an empty staff.
import icons { Icon }
import widgets/dialog
import widgets/menus
import widgets/shortcuts
import ../matching/pairing { Side }
import ../music/losses
import ../music/notation
import ../music/songbook { Song }
import ../music/tune { Note, Tune }
import ../state/couple
import ./note_keys { strokes }

pub view Sources(side: Side, tune: Tune) {
  var is_typing = false

  <div class="sources">
    <menus.Menu class="ghost" popup_label="Songs">
      view label() { <Icon name={icons.book_open}/> "Songbook" }
      for song in songbook.songs {
        <menus.MenuItem aria-label={song.title} on.click={choose_song(side, song)}>
          {song.title}
          <small class="muted origin">{song.origin}</small>
        </menus.MenuItem>
      }
    </menus.Menu>
    <button class="ghost" on.click={@is_typing = true}>
      <Icon name={icons.pencil}/>"Type the notes"
    </button>
    <button class="ghost" disabled={tune.notes.is_empty()} on.click={clear(side)}>
      <Icon name={icons.eraser}/>
      "Clear"
    </button>
    <menus.Popover class="ghost wide-only" popup_label="Shortcuts">
      view label() { <Icon name={icons.keyboard}/> "Shortcuts" }
      <p class="muted">"Click the staff, and then press:"</p>
      <shortcuts.Sheet commands={strokes}/>
    </menus.Popover>
  </div>
  if @is_typing {
    <Typing side={side} tune={tune} on.close={@is_typing = false}/>
  }
}

action choose_song(side: Side, song: Song) {
  skip if running

  question = "Replace the tune of {couple.name_of(side)} with {song.title}?"
  await start_over(side, song.title, song.tune, question, "Replace the tune")
}

action clear(side: Side) {
  skip if running

  await start_over(side, "", Tune {}, "Clear the tune of {couple.name_of(side)}?", "Clear the tune")
}

fn start_over(side: Side, title: Str, song: Tune, question: Str, accept: Str) {
  may_replace = not losses.is_own_work(couple.family(side).tune.notes)
    or await dialog.confirm(
      question,
      detail: "Its notes and locks will be lost.",
      accept: accept,
      decline: "Keep the tune",
      is_destructive: true,
    )
  if may_replace { couple.replace_song(side, title, song) }
}

// Returns false if a lock would be lost, and the couple would rather keep it.
fn retype(side: Side, notes: [Note]) -> Bool {
  may_replace = losses.keeps_locks(couple.family(side).tune.notes, notes)
    or await dialog.confirm(
      "Replace the tune of {couple.name_of(side)}?",
      detail: "These notes don’t keep all of its locked notes.",
      accept: "Replace the tune",
      decline: "Keep typing",
      is_destructive: true,
    )
  family = couple.family(side)
  if may_replace {
    couple.replace_song(side, family.title, Tune { ..family.tune, notes })
  }

  may_replace
}

view Typing(side: Side, tune: Tune, on.close) {
  // The text as it was at first, even if another tab has changed the tune since.
  var untouched = notation.write(tune)
  var text = notation.write(tune)
  var advice = ""

  action submit() {
    skip if running

    notes = notation.parse(@text) catch mistake {
      @advice = mistake.advice()
      return
    }

    @advice = ""
    if await retype(side, notes) { await on.close() }
  }

  action escape() {
    skip if running

    may_close = @text == @untouched
      or await dialog.confirm(
        "Drop the notes that you typed?",
        accept: "Drop them",
        decline: "Keep typing",
        is_destructive: true,
      )
    if may_close { await on.close() }

    // The browser may send the Escape that declines the question on to this dialog too, and that
    // mustn't ask again.
    await sleep(0ms)
  }

  // A stray click outside doesn't close this kind of dialog, and so doesn't lose what was typed.
  <dialog.AlertDialog aria-label="Type the notes" on.close={escape()}>
    <form on.submit={submit()}>
      <h2>"Type the notes"</h2>
      <textarea
        aria-label="Notes"
        rows="5"
        spellcheck="false"
        value={edit @text}
        autofocus
      ></textarea>
      if not @advice.is_empty() { <p class="alert danger" role="alert">{@advice}</p> }
      <ul class="muted">
        <li><code>"C4 F#4 Bb3"</code> " are one beat each. C4 is middle C."</li>
        <li><code>"E D C"</code> " with no number go to the nearest such note."</li>
        <li><code>"G:2 A:0.5"</code> " give a length in beats."</li>
        <li><code>"r"</code> " is a rest, and " <code>"G:2!"</code> " is a locked note."</li>
      </ul>
      <footer>
        <button type="button" on.click={on.close()}>"Cancel"</button>
        <button class="primary">"Use these notes"</button>
      </footer>
    </form>
  </dialog.AlertDialog>
}
