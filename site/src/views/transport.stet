// The controls for listening to a pairing, and to its processional.
import icons { Icon }
import ../processional/walk { pace_step }
import ../sound/passage { Section }
import ../state/player
import ../state/proposals

// `on.play` hears that the processional has begun.
pub view HearButton(on.play) {
  <button
    class="primary hear"
    disabled={proposals.processional is none}
    on.click={
      if player.is_playing_processional { return player.stop() }
      player.play_processional()
      on.play()
    }
  >
    <Icon name={if player.is_playing_processional { icons.square } else { icons.play }}/>
    if player.is_playing_processional { "Stop" } else { "Hear the processional" }
  </button>
}

pub view Transport() {
  <div class="transport">
    <button
      class="primary"
      on.click={if player.section is none { player.play(:flute) } else { player.stop() }}
    >
      if player.section is none {
        <Icon name={icons.play}/>
        "Play"
      } else {
        <Icon name={icons.square}/>
        "Stop"
      }
    </button>
    <div class="segmented" role="group" aria-label="Play from">
      for section in Section.all {
        <button aria-pressed={player.section == section} on.click={player.play(section)}>
          {section.title}
        </button>
      }
    </div>
    <label>
      <input
        type="checkbox"
        role="switch"
        checked={player.is_touring}
        on.change={player.set_touring(checked)}
      />
      "Play each pairing in turn"
    </label>
    <div class="tempo">
      <span aria-hidden="true">"Pace"</span>
      <input
        type="range"
        aria-label="Pace"
        min="60"
        max="160"
        step={pace_step}
        value={player.tempo}
        on.input={proposals.set_tempo(value)}
      />
      <span class="muted">"{player.tempo} a minute"</span>
    </div>
  </div>
}
