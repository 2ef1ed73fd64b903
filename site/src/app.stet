import widgets/dialog
import widgets/shortcuts { Command }
import widgets/toasts
import widgets/tooltips
import ./sound/speaker { Speaker, WebAudio }
import ./state/couple
import ./state/paper
import ./state/sharing
import ./views/buttons
import ./views/ceremony { Ceremony }
import ./views/families { Families }
import ./views/invitation { Invitation }
import ./views/pairings { Pairings }

with Speaker = WebAudio {}

type Step = back | forward

const steps: List<Command<Step>> = [
  Command { id: :back, label: "Undo", keys: "mod+z" },
  Command { id: :forward, label: "Redo", keys: "mod+shift+z" },
]

view Page() {
  var listener = shortcuts.Listener()

  <main
    class="prints-{paper.printout.name}"
    on.mount={buttons.keep_focus_until_release()}
    on.keydown={match @listener.press(event, steps) else return {
      :back => couple.step_back()
      :forward => couple.step_forward()
    }}
  >
    <Invitation/>
    <Families/>
    <Pairings/>
    <Ceremony/>
    if sharing.offered is not none { <LinkQuestion/> }
    <dialog.ConfirmDialog/>
    <toasts.ToastList/>
    <tooltips.Tooltips/>
  </main>
}

// This isn't a `dialog.confirm`, since that takes the change of address from a pasted link for a
// no.
view LinkQuestion() {
  <dialog.AlertDialog aria-label="Open a link" on.close={sharing.decline_offer()}>
    <form on.submit={sharing.accept_offer()}>
      <h2>"Open the tunes in this link?"</h2>
      <p>
        "They’ll take the place of the ones that you have here, "
        "and bring their own pairing, pace, walk and move."
      </p>
      <footer>
        <button type="button" on.click={sharing.decline_offer()}>"Cancel"</button>
        <button class="primary">"Open"</button>
      </footer>
    </form>
  </dialog.AlertDialog>
}
