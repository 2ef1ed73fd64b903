// A tune's meter, and what its family is willing to give up.
import ../matching/pairing { Side }
import ../music/editing
import ../music/tune { Meter, Tune, beats_text, max_allowance }
import ../state/couple

pub view Terms(side: Side, tune: Tune) {
  <div class="terms">
    <div class="row">
      <label class="inline">
        "Meter"
        <select
          name="meter"
          value={tune.meter}
          on.change={couple.change(side, it => editing.set_meter(edit it.tune, value))}
        >
          for meter in Meter.all {
            <option value={meter.name}>"{meter.count}/{meter.unit}"</option>
          }
        </select>
      </label>
      <label class="inline">
        "Before the first bar"
        <select
          name="pickup"
          value={tune.pickup}
          on.change={couple.change(side, it => it.tune.pickup = value)}
        >
          for ticks in 0..tune.meter.bar { <option value={ticks}>{beats_text(ticks)}</option> }
        </select>
      </label>
    </div>
    <div class="row">
      <label class="inline">
        <span class="allowance">
          "May alter " <b>{tune.allowance.with_noun("note", "notes")}</b>
        </span>
        <input
          type="range"
          name="allowance"
          min="0"
          max={max_allowance}
          value={tune.allowance}
          on.input={couple.change(side, it => it.tune.allowance = value)}
        />
      </label>
      <label>
        <input
          type="checkbox"
          name="key"
          checked={tune.may_change_key}
          on.change={couple.change(side, it => it.tune.may_change_key = checked)}
        />
        "May change key"
      </label>
      <label>
        <input
          type="checkbox"
          name="speed"
          checked={tune.may_slow_down}
          on.change={couple.change(side, it => it.tune.may_slow_down = checked)}
        />
        "May slow down"
      </label>
    </div>
  </div>
}
