// Two octaves of keys, from the G below middle C.
import ../music/key { Key }
import ../music/tune { Pitch }

const lowest = 55
const highest = 79
const white_keys = Key { sharps: 0 }

// The keys aren't stops for Tab, since the letters A to G do the same job.
pub view Piano(on.press: Pitch) {
  <div class="piano" role="group" aria-label="Piano">
    for pitch in lowest..=highest {
      name = white_keys.name_of(pitch)
      is_white = white_keys.has(pitch)
      <button
        class="plain"
        class.black={not is_white}
        tabindex="-1"
        aria-label="Add {name}"
        on.click={on.press(pitch)}
      >
        if is_white {
          {if pitch % 12 == 0 { name[..] } else { name[..1] }}
        }
      </button>
    }
  </div>
}
