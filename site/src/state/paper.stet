// What goes on paper.
import ./screen

pub type Printout = pairing | processional

// This outlasts the printing, since a phone may say that it's over before it has drawn the pages.
// So the browser's own Print command gives whichever was last asked for.
pub var printout = Printout.pairing

pub fn choose(next: Printout) { @printout = next }

pub action print(next: Printout) {
  skip if running

  @printout = next

  // Nothing can be redrawn once `print` has been called, so this can't wait for its event.
  screen.lay_out_for_paper()
  await next_draw()
  Window.print()
}
