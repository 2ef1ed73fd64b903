// The page can change between the press of a button and its release, and the button still has to do
// what it showed when it was pressed. There are two ways for that to go wrong:
// - Any button can move from under the pointer, which `keep_focus_until_release` prevents.
// - A Stop button can turn into Play, which `PlayButton` allows for.
// A press of Stop straight after typing a walk needs both.
import browser
import icons { Icon }
import ../state/player

// The button that's being pressed, while a field still has the focus.
var pressed: HTMLElement? = none

// Leaving a field that's marked `data-entered-on-leaving`, as the walk's is, can move a button from
// under the pointer, and lose its click. So while such a field has the focus, every button on the
// page takes the focus only when it's let go, just before the click. The page calls this once.
pub fn keep_focus_until_release() {
  document.on_mousedown(event => {
    @pressed = if is_in_marked_field() { button_at(event) } else { none }
    if @pressed is not none { event.prevent_default() }
  })

  document.on_mouseup(_ => {
    button = @pressed.take() else return
    if is_in_marked_field() { button.focus(prevent_scroll: true, focus_visible: false) }
  })
}

fn is_in_marked_field() -> Bool {
  document.query_selector("[data-entered-on-leaving]:focus") is not none
}

fn button_at(event: MouseEvent) -> HTMLElement? {
  event.target?.as<Element>()?.closest("button")?.as<HTMLElement>()
}

// This is Listen, Play and "Hear the processional". It says `label` or Stop, and does what it said
// when it was pressed. The music may have stopped by the time of the click, if only because the
// release entered a new walk.
pub view PlayButton(label: Str, is_playing: Bool, on.play, ...button) {
  // It's none between presses, since a screen reader's click may have no press before it.
  var said_stop: Bool? = none

  action follow_press(release: Text) {
    restart if running

    @said_stop = is_playing
    await Window.wait_for([release, "pointercancel"])

    // If there's a click, it comes straight after the release.
    await sleep(0ms)
    @said_stop = none
  }

  <button
    // A finger ends with a mouseup too, and its pointerup is too early.
    on.pointerdown={follow_press("mouseup")}
    on.keydown={if event.key == " " and not event.repeat { follow_press("keyup") }}
    on.click={if @said_stop.take() else is_playing { player.stop() } else { on.play() }}
    ...
  >
    <Icon name={if is_playing { icons.square } else { icons.play }}/>
    if is_playing { "Stop" } else { {label} }
  </button>
}
