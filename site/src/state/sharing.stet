// Sends the couple's tunes and their choice to someone in a link, and opens such a link.
import browser
import router
import widgets/toasts
import ../wedding/link
import ../wedding/opening { Opening }
import ./couple
import ./proposals

// The tunes are in the fragment, which a browser never sends to a server.
const prefix = "tunes="

live own = link.Contents { entered: couple.entered, choice: proposals.choice }

// What a link holds, while the couple decides whether to give up their own work for it.
pub var offered: link.Contents? = none

pub action copy_link() {
  skip if running

  address = "{window.location.href.cut('#').0}#{prefix}{link.encode(@own)}"
  if await Clipboard.write(address) {
    toasts.show("Copied a link to these two tunes.", kind: :success)
  } else {
    toasts.show("This browser wouldn’t copy the link.", kind: :warning)
  }
}

task open_link {
  restart on router.fragment()

  fragment = router.fragment()
  offer(fragment.strip_prefix(prefix) else return)

  // Otherwise a reload would offer the link's tunes again, over any changes made since.
  router.replace("#")
}

fn offer(text: Str) {
  shared = link.decode(text) else {
    toasts.show("That link is damaged, so its tunes couldn’t be opened.", kind: :warning)
    return
  }

  match Opening.of(shared, @own, proposals.timings) {
    :needless => {}
    :at_once => adopt(shared)
    :after_asking => @offered = shared
  }
}

fn adopt(shared: link.Contents) {
  couple.replace_all(shared.entered)
  proposals.adopt(shared.choice)
}

pub fn accept_offer() { adopt(@offered.take() else return) }

pub fn decline_offer() { @offered = none }
