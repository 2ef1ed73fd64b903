// Sends the couple's tunes to someone in a link, and opens such a link.
import browser
import router
import widgets/toasts
import ../music/link
import ../music/wedding { Wedding, sample_wedding }
import ./couple

// The tunes are in the fragment, which a browser never sends to a server.
const prefix = "tunes="

// A link's tunes, while the couple decides whether to give up their own for them.
pub var offered: Wedding? = none

pub action copy_link() {
  skip if running

  address = "{window.location.href.cut('#').0}#{prefix}{link.encode(couple.entered)}"
  if await Clipboard.write(address) {
    toasts.show("Copied a link to these two tunes.", kind: :success)
  } else {
    toasts.show("This browser wouldn’t copy the link.", kind: :warning)
  }
}

task open_link {
  restart on router.fragment()

  fragment = router.fragment()
  offer(fragment.strip_prefix(prefix) else return)

  // Otherwise a reload would offer the link's tunes again, over any changes made since.
  router.replace("#")
}

fn offer(text: Str) {
  shared = link.decode(text) else {
    toasts.show("That link is damaged, so its tunes couldn’t be opened.", kind: :warning)
    return
  }

  has_own_work = couple.entered != sample_wedding and couple.entered != shared
  if has_own_work { @offered = shared } else { couple.replace_all(shared) }
}

pub fn accept_offer() { couple.replace_all(@offered.take() else return) }

pub fn decline_offer() { @offered = none }
