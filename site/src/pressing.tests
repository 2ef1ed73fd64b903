// Presses a button as a person does, with time between going down and letting go. A test that uses
// this runs in Chromium, where a button can move from under the pointer.
import test_tabs { BrowserTab, wait }

pub type Press = mouse | finger | space_bar

pub fn Press.begin(self, tab: BrowserTab, target: Str) {
  box = tab.bounding_box(target)
  (x, y) = (box.width / 2.0, box.height / 2.0)
  match self {
    :mouse => {
      tab.point_at(target, x, y)
      tab.pointer_down()
    }
    :finger => tab.finger_down(target, x, y)
    :space_bar => {
      tab.focus(target)
      tab.key_down("space")
    }
  }
}

pub fn Press.end(self, tab: BrowserTab) {
  match self {
    :mouse => tab.pointer_up()
    :finger => tab.finger_up()
    :space_bar => {
      tab.key_repeat("space")
      tab.key_up("space")
    }
  }
}

// It's held for long enough that the page is redrawn.
pub fn Press.click(self, tab: BrowserTab, target: Str) {
  @begin(tab, target)
  wait(100ms)
  @end(tab)
}
