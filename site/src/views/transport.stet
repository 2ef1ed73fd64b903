// The controls for listening to a pairing, and to its processional.
import ../music/pace { Pace, fastest_pace, pace_step, slowest_pace }
import ../processional/section { Section }
import ../state/player
import ../state/proposals
import ./buttons { PlayButton }

// `on.play` hears that the processional has begun.
pub view HearButton(on.play) {
  <PlayButton
    class="primary hear"
    label="Hear the processional"
    disabled={proposals.processional is none}
    is_playing={player.is_playing_processional}
    on.play={
      player.play_processional()
      on.play()
    }
  />
}

pub view Transport() {
  <div class="transport">
    <PlayButton
      class="primary"
      label="Play"
      is_playing={player.section is not none}
      on.play={player.play(:flute)}
    />
    <div class="segmented" role="group" aria-label="Play from">
      for section in Section.all {
        <button aria-pressed={player.section == section} on.click={player.play(section)}>
          {section.title}
        </button>
      }
    </div>
    <label>
      <input
        type="checkbox"
        role="switch"
        checked={player.is_touring}
        on.change={player.set_touring(checked)}
      />
      "Play each pairing in turn"
    </label>
    <div class="pace">
      <span aria-hidden="true">"Pace"</span>
      <input
        type="range"
        aria-label="Pace"
        min={slowest_pace}
        max={fastest_pace}
        step={pace_step}
        value={proposals.choice.pace}
        on.input={proposals.set_pace(value)}
      />
      <span class="muted">"{proposals.choice.pace} a minute"</span>
    </div>
  </div>
}
