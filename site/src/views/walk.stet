// The length of the walk, and how the processional fits it.
import widgets/toasts
import ../processional/form { Processional }
import ../processional/section { Section }
import ../processional/walk { clock_text, seconds_in }
import ../state/proposals

pub view WalkField() {
  // The last entry, if it wasn't a walk.
  var refused: Text? = none

  fn enter(text: Str) {
    seconds = walk.parse(text)
    @refused = if seconds is none and not text.is_empty() { Text(text) } else { none }
    if @refused is none { proposals.set_walk(seconds) }
  }

  <div class="walk">
    <label>
      "The walk"
      <input
        placeholder="m:ss"
        autocomplete="off"
        aria-describedby="walk-advice"
        value={proposals.choice.walk.map(it => clock_text(it)) else ""}
        on.change={enter(value.trim())}
        // This is for buttons.keep_focus_until_release.
        data-entered-on-leaving
      />
    </label>
    <button on.click={fit_pace()}>"Fit the pace"</button>
    <p id="walk-advice" role="status" class={if @refused is none { "muted" } else { "danger" }}>
      if @refused is some(text) { "“{text}” wasn’t used. " }
      "Give minutes:seconds, from 0:20 to 5:00, or leave it blank for no walk."
    </p>
  </div>
}

fn fit_pace() {
  (some(piece), some(seconds)) = (proposals.processional, proposals.choice.walk) else {
    toasts.show("Give the length of the walk first.")
    return
  }

  pace = walk.nearest_pace(piece, seconds, proposals.choice.pace) else {
    toasts.show(
      "No pace brings the closing bar within three seconds after a walk of {clock_text(seconds)}.",
      kind: :warning,
    )
    return
  }

  proposals.set_pace(pace)
  toasts.show("A pace of {pace} fits the walk.", kind: :success)
}

pub view Timetable(piece: Processional) {
  <div class="timetable">
    <p class="count">
      "At {proposals.choice.pace} a minute, Together is played "
      <b>
        if piece.times == 1 { "once" } else { "{piece.times} times" }
      </b>
      "."
    </p>
    <dl>
      for section in Section.all {
        <Time label="{section.title} begins" ticks={piece.start(section)}/>
      }
      <Time label="The closing bar begins" ticks={piece.closing_start()}/>
      <Time label="The whole lasts" ticks={piece.length()}/>
    </dl>
  </div>
}

view Time(label: Str, ticks: Int) {
  <div><dt>{label}</dt><dd>{clock_text(seconds_in(ticks, proposals.choice.pace))}</dd></div>
}
