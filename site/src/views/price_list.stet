// Explains the costs, from the same constants that the search uses.
import ../matching/clashes { Interval }
import ../matching/pairing
import ../music/tune { beats_text }

pub view PriceList() {
  harsh = Interval.all.filter(it => it.points > 0).sorted_by(it => -it.points)

  <details>
    <summary>"How the costs are counted"</summary>
    <div class="columns">
      <p>
        <b>"Concessions. "</b>
        "An altered note costs {pairing.points_per_altered_note}, "
        "a new key {pairing.points_for_new_key} and half speed {pairing.points_for_half_speed}. "
        "Waiting costs 1 for every full {beats_text(pairing.ticks_waited_per_point)}. "
        "Only a note that clashes is ever altered, and only by one step of the scale."
      </p>
      <p>
        <b>"Between them. "</b>
        "On each strong beat of either tune, "
        {harsh.map(it => "a {it.title} costs {it.points}").join(", ")}
        ". That’s doubled on the first beat of a bar. "
        "Each note outside the shared key costs {pairing.points_per_stray}."
      </p>
      <p>
        <b>"What’s tried. "</b>
        "Either tune in all twelve keys, on either instrument, at full or half speed, "
        "and entering on each strong beat for sixteen beats. The tunes have to sound together for "
        "two thirds of the shorter one, not counting rests. "
        "Every note stays within its instrument’s range. Only the best pairing for each timing is shown."
      </p>
    </div>
  </details>
}
