// The controls for pumping by hand.
import widgets/toasts
import ./entry { read_number }
import ./pump { Pump, Refusal }
import ./saved
import ./ship { Tank }
import ./state
import ./words { kilograms }

type Amount = Int where it >= 1, "Enter 1 or more whole kilograms."

pub view PumpControls() {
  chosen = state.situation.pump

  <form class="fields pump" aria-label="The pump" on.submit={run_the_pump()}>
    <TankChoice
      label="Pump from"
      chosen={chosen.from}
      on.choose={choose_tanks(Pump { ..chosen, from: value })}
    />
    <TankChoice
      label="Pump to"
      chosen={chosen.to}
      on.choose={choose_tanks(Pump { ..chosen, to: value })}
    />
    <label>
      "Weight to pump"
      <span class="input">
        <input
          aria-label="Weight to pump"
          autocomplete="off"
          inputmode="decimal"
          value={state.situation.typed_for_pump}
          on.input={saved.change(it => it.typed_for_pump = copy value, cause: :pump_weight)}
        />
        <span class="muted">"kg"</span>
      </span>
    </label>
    <button>"Pump"</button>
  </form>
}

view TankChoice(label: Str, chosen: Int?, on.choose: Int?) {
  <label>
    {label}
    <select aria-label="{label}" value={chosen} on.change={on.choose(value)}>
      <option value="">"No tank"</option>
      for i, tank in state.job.ship.tanks key i { <option value="{i}">{tank.name}</option> }
    </select>
  </label>
}

fn choose_tanks(pair: Pump) { saved.change(it => it.pump = pair, cause: :pump_tanks) }

fn run_the_pump() {
  kg = read_number<Amount>(state.situation.typed_for_pump) catch misread {
    return toasts.show("{misread.why} Nothing was pumped.", kind: :error)
  }

  var refusal: Refusal? = none
  saved.change(it => refusal = it.pump_by_hand(kg))
  if refusal is some(found) {
    toasts.show("{why_not(found, state.job.ship.tanks)} Nothing was pumped.", kind: :error)
  }
}

fn why_not(refusal: Refusal, tanks: [Tank]) -> Text {
  match refusal {
    :unchosen => "Choose two tanks."
    :same_tank => "That's the same tank twice."
    :unlike_liquids => "Those tanks hold different liquids."
    :too_little(from) => "{tanks[from].name} holds only {kilograms(tanks[from].kg())}."
    :no_room(to) => "{tanks[to].name} has room for only {kilograms(tanks[to].room())}."
  }
}
