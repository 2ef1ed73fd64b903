// Whether a link may be opened without asking.
import ../matching/trials { Timing }
import ./choice { Choice }
import ./link { Contents }
import ./wedding { sample_wedding }

pub type Opening = needless | at_once | after_asking

// Whether two choices give the same pairing, pace, walk and move on the page.
spec fn look_alike(a: Choice, b: Choice, proposed: [Timing]) -> Bool {
  shown_for(a, proposed) == shown_for(b, proposed)
    and a.pace == b.pace
    and a.walk == b.walk
    and a.move == b.move
}

spec fn shown_for(choice: Choice, proposed: [Timing]) -> Timing? {
  if choice.timing is some(timing) and proposed.has(timing) { timing } else { proposed.first() }
}

// `proposed` has the timings of the pairings for the reader's own tunes, from No. 1 on.
pub fn Opening.of(shared: Contents, own: Contents, proposed: [Timing]) -> Opening {
  spec keeps_tunes = own.entered == shared.entered
  spec loses_no_work =
    (keeps_tunes or own.entered == sample_wedding) and look_alike(own.choice, Choice {}, proposed)

  // Nothing that the couple changed is replaced without asking.
  claim if result == :at_once { loses_no_work }

  // No link is ignored that would change something, and no question is asked for nothing.
  claim (result == :needless) == (keeps_tunes and look_alike(own.choice, shared.choice, proposed))
  claim if result == :after_asking { not loses_no_work }

  own_choice = as_shown(own.choice, proposed)
  has_same_tunes = own.entered == shared.entered
  if has_same_tunes and own_choice == as_shown(shared.choice, proposed) { return :needless }
  has_own_tunes = not has_same_tunes and own.entered != sample_wedding
  if has_own_tunes or own_choice != as_shown(Choice {}, proposed) {
    :after_asking
  } else {
    :at_once
  }
}

// There's more than one way to have chosen No. 1, so this names whichever pairing is shown.
fn as_shown(choice: Choice, proposed: [Timing]) -> Choice {
  Choice { ..choice, timing: proposed.get(choice.index_among(proposed)) }
}
