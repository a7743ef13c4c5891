// The panel for one lift: the solver's suggestion, and the controls that choose what's lifted.
import ./clearance { Clearance }
import ./field { NumberField }
import ./reading { Packs }
import ./saved
import ./ship { Lot }
import ./slider { Slider }
import ./solver { LoadKind, Obstacle, Stage, Suggestion, next_load }
import ./stability { Breach }
import ./state
import ./words { kilograms }

pub view LiftPanel() {
  <section class="panel lift-panel" aria-label="The lift">
    <SuggestionBox/>
    <LiftControls/>
  </section>
}

view SuggestionBox() {
  suggestion = state.suggestion

  <div class="suggestion">
    <div class="question">
      <NumberField
        label="Heaviest lift within"
        unit="°"
        number={state.situation.limits.heel}
        on.change={saved.change(it => it.limits.heel = value)}
      />
    </div>
    <div class="answer">
      <div class.packed={state.worded.packs is not none}>
        <output>{state.worded.weight}</output>
        if state.worded.packs is some(packs) { <p class="packs">{counted(packs)}</p> }
      </div>
      if suggestion.kg > 0 {
        <button class="primary" on.click={state.lift_the_suggestion()}>"Lift it"</button>
      } else if suggestion.excess_kg is some(excess) {
        <p class="excess">"{kilograms(excess)} too heavy"</p>
      }
    </div>
    <p class="reason">{reason(suggestion, state.job.lot())}</p>
  </div>
}

view LiftControls() {
  lot = state.job.lot()
  weight = if lot.is_one_piece { lot.kg } else { state.lift_kg }

  <div class="fields lift">
    <label>
      "Lift from"
      <select value={state.job.chosen} on.change={saved.change(it => it.choose(value))}>
        for i, choice in state.job.ship.lots key i {
          <option value="{i}">{choice.name}</option>
        }
      </select>
    </label>
    <NumberField
      label="Weight to lift"
      unit="kg"
      number={weight}
      is_disabled={lot.is_one_piece}
      on.change={saved.change(it => it.asked_kg = value)}
    />
    <Slider
      aria-label="Slide the weight"
      min="0"
      max={min(lot.kg, state.job.ship.crane.rating)}
      disabled={lot.is_one_piece or lot.kg == 0 or not state.job.can_reach()}
      number={weight}
      on.slide={saved.change(it => it.asked_kg = value, cause: :slider("weight"))}
    />
    if lot.is_one_piece and lot.kg > 0 {
      <p class="hint">"It's one piece, so all {kilograms(lot.kg)} goes at once."</p>
    } else if not lot.is_one_piece and state.situation.asked_kg > lot.kg {
      <p class="caution">"There's only {kilograms(lot.kg)} of it aboard."</p>
    } else {
      <p class="hint">"There's {kilograms(lot.kg)} of it aboard."</p>
    }
    <div class="check">
      if state.lift_kg == 0 {
        <p class="hint">"Nothing is being lifted."</p>
      } else if state.objection is some(found) {
        <p class="caution">"Don't lift this: {consequence(found)}."</p>
      } else {
        <p class="hint">
          "This lift stays within your limits all the way from the stow to the boat."
        </p>
      }
    </div>
  </div>
}

fn counted(packs: Packs) -> Text {
  whole = packs.count.with_noun("pack")
  if packs.odd_kg > 0 { "{whole} and {kilograms(packs.odd_kg)}" } else { whole }
}

fn reason(suggestion: Suggestion, lot: Lot) -> Text {
  load = next_load(lot, suggestion.kg).kind
  match (suggestion.obstacle, load) {
    (:no_more_cargo, _) => if suggestion.kg > 0 {
      "That's all of it."
    } else {
      "There's none of this cargo left to lift."
    }
    (:tip_too_low, _) => "The crane's tip is no higher than this cargo."
    (:stowed_outboard, _) => "This cargo is stowed outside her starboard side."
    (:crane_rating, :whole_piece) => "In one piece, it's more than the crane is rated for."
    (:crane_rating, :kilogram_more) => "That's as much as the crane is rated for."
    else => "{with_load(load)}, {consequence(suggestion.obstacle)}."
  }
}

table with_load(load: LoadKind) -> Str {
  :one_kilogram              => "Even with one kilogram"
  :kilogram_more             => "With any more"
  :one_pack                  => "With one pack"
  :pack_more                 => "With a pack more"
  :all_of_it or :whole_piece => "With all of it"
}

pub fn consequence(obstacle: Obstacle) -> Text {
  match obstacle {
    :no_more_cargo => "there isn't that much aboard"
    :tip_too_low => "the crane's tip is no higher than the cargo"
    :stowed_outboard => "it's stowed outside her starboard side"
    :crane_rating => "it's more than the crane is rated for"
    :breach(stage, limit) => "{what_goes_wrong(limit)} {when(stage)}"
    :foul(stage, clearance) => "{what_is_fouled(clearance)} {when(stage)}"
  }
}

table what_goes_wrong(limit: Breach) -> Str {
  :heel      => "she'd lean past your angle"
  :deck_edge => "her deck edge would be too low"
  :stability => "she'd have too little GM"
  :bilge     => "her bilge would lift out of the water"
  :lever     => "she'd run out of righting lever and lurch over"
}

table what_is_fouled(clearance: Clearance) -> Str {
  :sea  => "the crane's tip would be too near the sea"
  :side => "the hook wouldn't clear her side"
}

table when(stage: Stage) -> Str {
  :pick_up    => "as it leaves the stow"
  :full_reach => "at full reach"
  :landing    => "once the boat has it"
}
