// The editors for what the ship carries: her cargo and her tanks.
import icons { Icon }
import unicode
import ./field { NumberField }
import ./pumping { PumpControls }
import ./saved
import ./ship { Liquid, Lot, Tank }
import ./slider { Slider }
import ./state
import ./words { kilograms }

pub view CargoEditor() {
  lots = state.job.ship.lots

  // The rows start afresh when one goes, so that the focus doesn't pass to the next lot's Remove.
  <ul class="items" tabindex="-1">
    for i, lot in lots key (i, lots.size) { <LotEditor index={i} lot={lot}/> }
  </ul>
  <button on.click={saved.change(it => it.add_lot())}><Icon name={icons.plus}/>"Add cargo"</button>
  <p class="hint">"Heights are to the middle of the cargo, from the keel. Port is minus."</p>
  <p class="hint">"An order for more than is aboard, or for any of a piece, means all of it."</p>
  <p class="hint">"At 1 kg per pack, a lot is loose. A piece ignores its weight per pack."</p>
}

view LotEditor(index: Int, lot: Lot) {
  fn change(make_change: fn(edit Lot)) {
    saved.change(it => make_change(edit it.job.ship.lots[index]))
  }

  <li>
    <Heading
      name={lot.name}
      can_remove={state.job.ship.lots.size > 1}
      on.rename={change(it => it.name = value)}
      on.remove={saved.change(it => it.remove_lot(index))}
    />
    <div class="fields thirds weighed">
      <NumberField
        label="Weight"
        owner={lot.name}
        unit="kg"
        number={lot.kg}
        on.change={change(it => it.kg = value)}
      />
      <NumberField
        label="Height"
        owner={lot.name}
        unit="m"
        number={lot.height}
        on.change={change(it => it.height = value)}
      />
      <NumberField
        label="Off centre"
        owner={lot.name}
        unit="m"
        is_signed={true}
        number={lot.offset}
        on.change={change(it => it.offset = value)}
      />
    </div>
    <div class="fields">
      <NumberField
        label="To go ashore"
        owner={lot.name}
        unit="kg"
        number={lot.ordered_kg}
        on.change={change(it => it.ordered_kg = value)}
      />
      <NumberField
        label="Weight per pack"
        owner={lot.name}
        unit="kg"
        number={lot.pack_kg}
        on.change={change(it => it.pack_kg = value)}
      />
      <label>
        <input
          type="checkbox"
          aria-label="One piece: {lot.name}"
          checked={lot.is_one_piece}
          on.change={change(it => it.is_one_piece = checked)}
        />
        "One piece"
      </label>
    </div>
  </li>
}

pub view TankEditor() {
  tanks = state.job.ship.tanks

  <ul class="items" tabindex="-1">
    for i, tank in tanks key (i, tanks.size) { <TankRow index={i} tank={tank}/> }
  </ul>
  if tanks.is_empty() { <p class="hint">"She has no tanks, so nothing sloshes."</p> }
  <button on.click={saved.change(it => it.add_tank())}>
    <Icon name={icons.plus}/>"Add a tank"
  </button>
  <PumpControls/>
}

view TankRow(index: Int, tank: Tank) {
  var is_open = false

  fn change(make_change: fn(edit Tank)) {
    saved.change(it => make_change(edit it.job.ship.tanks[index]))
  }

  <li>
    <div class="gauge">
      <b>{tank.name}</b>
      <span>"{tank.percent()}% · {kilograms(tank.kg())}"</span>
      <button
        class="ghost icon small"
        aria-label="Edit {tank.name}"
        aria-expanded={@is_open}
        on.click={@is_open = not @is_open}
      >
        <Icon name={if @is_open { icons.chevron_up } else { icons.pencil }}/>
      </button>
      <Slider
        aria-label="Fill of {tank.name}"
        min="0"
        max="100"
        number={tank.percent()}
        on.slide={saved.change(
          it => it.job.ship.tanks[index].fill_to(value),
          cause: :slider("fill {index}"),
        )}
      />
    </div>
    if @is_open {
      <Heading
        name={tank.name}
        can_remove={true}
        on.rename={change(it => it.name = value)}
        on.remove={saved.change(it => it.remove_tank(index))}
      />
      <div class="fields thirds">
        <NumberField
          label="Length"
          owner={tank.name}
          unit="m"
          number={tank.length}
          on.change={change(it => it.length = value)}
        />
        <NumberField
          label="Width"
          owner={tank.name}
          unit="m"
          number={tank.width}
          on.change={change(it => it.width = value)}
        />
        <NumberField
          label="Height"
          owner={tank.name}
          unit="m"
          number={tank.height}
          on.change={change(it => it.height = value)}
        />
      </div>
      <div class="fields">
        <NumberField
          label="Floor above keel"
          owner={tank.name}
          unit="m"
          number={tank.floor}
          on.change={change(it => it.floor = value)}
        />
        <NumberField
          label="Off centre"
          owner={tank.name}
          unit="m"
          is_signed={true}
          number={tank.offset}
          on.change={change(it => it.offset = value)}
        />
        <label>
          "Liquid"
          <select
            aria-label="Liquid in {tank.name}"
            value={tank.liquid}
            on.change={change(it => it.liquid = value)}
          >
            for liquid in Liquid.all { <option value={liquid.name}>{liquid.label}</option> }
          </select>
        </label>
        <label>
          "Divided into"
          <select
            aria-label="Bays of {tank.name}"
            value={tank.bays}
            on.change={change(it => it.bays = value)}
          >
            for bays in 1..=4 {
              <option value="{bays}">{bays.with_noun("bay", "bays")}</option>
            }
          </select>
        </label>
      </div>
      <p class="hint">"Off centre is to the tank's middle, and port is minus."</p>
    }
  </li>
}

// A blank name is turned down, and the old one comes back.
view Heading(name: Str, can_remove: Bool, on.rename: Text, on.remove) {
  <div class="heading">
    <input
      aria-label="Name of {name}"
      maxlength="30"
      value={name}
      on.change={
        trimmed = unicode.trim(value)
        if not trimmed.is_empty() { on.rename(trimmed) }
      }
    />
    <button
      class="ghost icon"
      aria-label="Remove {name}"
      disabled={not can_remove}
      on.click={on.remove()}
    >
      <Icon name={icons.trash}/>
    </button>
  </div>
}
