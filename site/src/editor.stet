// Where the ship is entered, a tab for each part of her.
import widgets/tabs
import ./field { NumberField }
import ./holds { CargoEditor, TankEditor }
import ./saved
import ./slider { Slider }
import ./state

table Part | title: Str {
  tanks    | "Tanks"
  cargo    | "Cargo"
  crane    | "Crane"
  hull     | "Hull"
  limits   | "Limits"
}

pub view Editor() {
  var part = Part.tanks

  <section class="panel editor" aria-label="Your ship">
    <tabs.Tabs
      id="parts"
      aria-label="Parts of the ship"
      items={Part.all}
      selected={@part}
      on.select={@part = value}
    >
      view label(tab) { {tab.title} }
    </tabs.Tabs>
    <tabs.Panel id="parts">
      match @part {
        :tanks => <TankEditor/>
        :cargo => <CargoEditor/>
        :crane => <CraneEditor/>
        :hull => <HullEditor/>
        :limits => <LimitsEditor/>
      }
    </tabs.Panel>
    for i, name in state.job.ship.misfits() key i {
      <p class="caution">"{name} is outside the hull, but is counted as you entered it."</p>
    }
  </section>
}

view CraneEditor() {
  crane = state.job.ship.crane

  <div class="fields slid">
    <NumberField
      label="Reach past the side"
      unit="m"
      number={crane.reach}
      on.change={saved.change(it => it.job.ship.crane.reach = value)}
    />
    <Slider
      aria-label="Slide the reach"
      min="1"
      max="25"
      step="0.05"
      number={crane.reach}
      on.slide={saved.change(it => it.job.ship.crane.reach = value, cause: :slider("reach"))}
    />
    <NumberField
      label="Tip above the deck"
      unit="m"
      number={crane.height}
      on.change={saved.change(it => it.job.ship.crane.height = value)}
    />
    <Slider
      aria-label="Slide the tip's height"
      min="1"
      max="25"
      step="0.05"
      number={crane.height}
      on.slide={saved.change(it => it.job.ship.crane.height = value, cause: :slider("height"))}
    />
    <NumberField
      label="Safe working load"
      unit="kg"
      number={crane.rating}
      on.change={saved.change(it => it.job.ship.crane.rating = value)}
    />
  </div>
  <p class="hint">
    "The crane works over the starboard side. Its own weight is part of the empty ship's. Swung right out, its tip has to stay a metre above the sea, and its hook has to clear her side."
  </p>
}

view HullEditor() {
  hull = state.hull

  <div class="fields thirds">
    <NumberField
      label="Length"
      unit="m"
      number={hull.length}
      on.change={saved.change(it => it.job.ship.hull.length = value)}
    />
    <NumberField
      label="Beam"
      unit="m"
      number={hull.beam}
      on.change={saved.change(it => it.job.ship.hull.beam = value)}
    />
    <NumberField
      label="Depth"
      unit="m"
      number={hull.depth}
      on.change={saved.change(it => it.job.ship.hull.depth = value)}
    />
  </div>
  <div class="fields">
    <NumberField
      label="Empty weight"
      unit="kg"
      number={hull.kg}
      on.change={saved.change(it => it.job.ship.hull.kg = value)}
    />
    <NumberField
      label="Its centre above keel"
      unit="m"
      number={hull.centre}
      on.change={saved.change(it => it.job.ship.hull.centre = value)}
    />
  </div>
  <p class="hint">"The hull is a watertight box, floating level fore and aft in sea water."</p>
}

view LimitsEditor() {
  limits = state.situation.limits

  <div class="fields">
    <NumberField
      label="Least freeboard"
      unit="m"
      number={limits.freeboard}
      on.change={saved.change(it => it.limits.freeboard = value)}
    />
    <NumberField
      label="Least GM"
      unit="m"
      number={limits.gm}
      on.change={saved.change(it => it.limits.gm = value)}
    />
  </div>
  <p class="hint">
    "A suggested lift keeps to these and to your angle, from the moment it leaves the stow until the boat has it. Freeboard is measured up her low side, from the sea to the deck edge."
  </p>
}
