// Ways to take the processional to the wedding.
import browser
import icons { Icon }
import widgets/toasts
import ../engraving/edition { Edition }
import ../music/pace { Pace }
import ../processional/form { Processional }
import ../sound/midi
import ../sound/passage { Passage }
import ../sound/recording
import ../sound/whole_piece
import ../state/paper
import ../state/player
import ../state/proposals

// A recording is made in memory, and a longer one could be too much for a phone.
const most_minutes = 6

pub view Keepsakes(piece: Processional, shown: Edition) {
  <div class="row keepsakes">
    <button
      aria-busy={save_recording.running}
      on.click={save_recording(whole_piece.passage_of(piece), proposals.choice.pace)}
    >
      <Icon name={icons.audio_lines}/>
      if save_recording.running { "Recording…" } else { "Save a recording" }
    </button>
    <button on.click={save(midi.write(piece, proposals.choice.pace), "processional.mid")}>
      <Icon name={icons.file_music}/>
      "Save as MIDI"
    </button>
    <button on.click={paper.print(:processional)}>
      <Icon name={icons.printer}/>
      "Print the {shown.title.lower_ascii()}"
    </button>
  </div>
}

action save_recording(music: Passage, pace: Pace) {
  skip if running

  if recording.seconds_of(music, pace) > F64(60 * most_minutes) {
    shorter = if proposals.choice.walk is none { "" } else { "a shorter walk, " }
    toasts.show(
      "A recording can last up to {most_minutes} minutes. Try {shorter}a faster pace, or MIDI."
    )
    return
  }

  save(await recording.record(music, pace), "processional.wav")
}

fn save(bytes: [u8], name: Str) { Files.download(File([Uint8Array(bytes)], name)) }
