// The controls for listening to a pairing, and to its processional.
import icons { Icon }
import ../music/pace { Pace, fastest_pace, pace_step, slowest_pace }
import ../processional/section { Section }
import ../state/player
import ../state/proposals

// It says `label` or Stop, and does what it said when it was pressed. The music may have stopped by
// the time that it's let go, if only because the press entered a new walk.
pub view PlayButton(label: Str, is_playing: Bool, on.play, ...button) {
  // It's none between presses, since a screen reader's click may have no press before it.
  var said_stop: Bool? = none

  action follow_press(release: Text) {
    restart if running

    @said_stop = is_playing
    await Window.wait_for([release, "pointercancel"])

    // If there's a click, it comes straight after the release.
    await sleep(0ms)
    @said_stop = none
  }

  <button
    // A finger ends with a mouseup too, and its pointerup is too early.
    on.pointerdown={follow_press("mouseup")}
    on.keydown={if event.key == " " and not event.repeat { follow_press("keyup") }}
    on.click={if @said_stop.take() else is_playing { player.stop() } else { on.play() }}
    ...
  >
    <Icon name={if is_playing { icons.square } else { icons.play }}/>
    if is_playing { "Stop" } else { {label} }
  </button>
}

// `on.play` hears that the processional has begun.
pub view HearButton(on.play) {
  <PlayButton
    class="primary hear"
    label="Hear the processional"
    disabled={proposals.processional is none}
    is_playing={player.is_playing_processional}
    on.play={
      player.play_processional()
      on.play()
    }
  />
}

pub view Transport() {
  <div class="transport">
    <PlayButton
      class="primary"
      label="Play"
      is_playing={player.section is not none}
      on.play={player.play(:flute)}
    />
    <div class="segmented" role="group" aria-label="Play from">
      for section in Section.all {
        <button aria-pressed={player.section == section} on.click={player.play(section)}>
          {section.title}
        </button>
      }
    </div>
    <label>
      <input
        type="checkbox"
        role="switch"
        checked={player.is_touring}
        on.change={player.set_touring(checked)}
      />
      "Play each pairing in turn"
    </label>
    <div class="pace">
      <span aria-hidden="true">"Pace"</span>
      <input
        type="range"
        aria-label="Pace"
        min={slowest_pace}
        max={fastest_pace}
        step={pace_step}
        value={proposals.choice.pace}
        on.input={proposals.set_pace(value)}
      />
      <span class="muted">"{proposals.choice.pace} a minute"</span>
    </div>
  </div>
}
