// The table of weights and moments, as a mate would write it out at each stage of a lift. Lengths
// are in centimetres, and moments in kilogram-centimetres.
import json { Json }
import ./ship { Kilograms, Lot, Ship, Tank }

// One line of the table, which says where a weight acts.
pub data Weight { name: Text, kg: Int, height: Int, offset: Int, slosh: Int = 0 }

// The table's totals, which are all that stability depends on besides the hull.
pub data Loading { kg: Int, moment_up: Int, moment_across: Int, slosh: Int }

pub fn add_up(weights: [Weight]) -> Loading {
  Loading {
    kg: weights.sum(weight => weight.kg),
    moment_up: weights.sum(weight => weight.kg * weight.height),
    moment_across: weights.sum(weight => weight.kg * weight.offset),
    slosh: weights.sum(weight => weight.slosh),
  }
}

fn lot_weight(lot: Lot) -> Weight {
  Weight { name: lot.name, kg: lot.kg, height: lot.height.units, offset: lot.offset.units }
}

fn tank_weight(tank: Tank) -> Weight {
  Weight {
    name: tank.name,
    kg: tank.kg(),
    height: tank.centre(),
    offset: tank.offset.units,
    slosh: tank.slosh(),
  }
}

// The empty ship comes first, then each lot, and then each tank.
fn stowed_weights(ship: Ship) -> List<Weight> {
  claim result.size > ship.lots.size
  claim every i, lot in ship.lots { result[i + 1] == lot_weight(lot) }
  claim every weight in result { weight.kg >= 0 and weight.slosh >= 0 }
  claim result.sum(weight => weight.kg) == total_kg(ship)
  claim result.sum(weight => weight.kg * weight.height) == total_moment_up(ship)
  claim result.sum(weight => weight.kg * weight.offset) == total_moment_across(ship)
  claim result.sum(weight => weight.slosh) == total_slosh(ship)

  hull = Weight { name: "Empty ship", kg: ship.hull.kg, height: ship.hull.centre.units, offset: 0 }
  [hull] + ship.lots.map(lot_weight) + ship.tanks.map(tank_weight)
}

pub fn stowed_loading(ship: Ship) -> Loading {
  claim result.kg == total_kg(ship) and result.kg > 0 and result.slosh == total_slosh(ship)
  claim result.moment_up == total_moment_up(ship)
  claim result.moment_across == total_moment_across(ship)

  add_up(stowed_weights(ship))
}

// Everything that the ship weighs before a lift begins.
pub spec fn total_kg(ship: Ship) -> Int {
  ship.hull.kg + ship.lots.sum(lot => lot.kg) + ship.tanks.sum(tank => tank.kg())
}

pub spec fn total_moment_up(ship: Ship) -> Int {
  ship.hull.kg * ship.hull.centre.units
    + ship.lots.sum(lot => lot.kg * lot.height.units)
    + ship.tanks.sum(tank => tank.kg() * tank.centre())
}

pub spec fn total_moment_across(ship: Ship) -> Int {
  ship.lots.sum(lot => lot.kg * lot.offset.units)
    + ship.tanks.sum(tank => tank.kg() * tank.offset.units)
}

pub spec fn total_slosh(ship: Ship) -> Int { ship.tanks.sum(tank => tank.slosh()) }

// Where the lifted cargo is. A hanging load has no height of its own, since it acts from the
// crane's tip however much wire is out. Once it's landed, the boat carries it.
pub type Place = stowed | hanging(offset: Int) | landed

// A ship, and which of her lots the crane is to lift from.
pub data Job is Json { ship: Ship, chosen: Int } where 0 <= chosen < ship.lots.size

pub fn Job.lot(self) -> read Lot { @ship.lots[@chosen] }

pub fn Job.can_reach(self) -> Bool { @lot().height.units < @ship.tip_height() }

// Lifting from there can put her port deck edge under while the boat is taking the weight, though
// it's dry before and after.
pub fn Job.is_outboard(self) -> Bool { 2 * @lot().offset.units > @ship.hull.beam.units }

pub fn Job.stowed(self) -> Loading { @loading(0, :stowed) }

pub fn Job.at_full_reach(self, kg: Int) -> Loading { @loading(kg, :hanging(@ship.tip_offset())) }

// The table when `kg` of the chosen lot is at `place`.
pub fn Job.weights(self, kg: Int, place: Place) -> List<Weight> {
  require 0 <= kg <= @lot().kg

  // Lifting cargo that's aboard never changes the total. Only landing it does, by just its weight.
  claim result.sum(weight => weight.kg) == total_kg(@ship) - (if place is :landed { kg } else { 0 })
  claim every weight in result { weight.kg >= 0 }
  claim result.sum(weight => weight.slosh) == total_slosh(@ship)
  claim result.sum(weight => weight.kg * weight.height)
    == total_moment_up(@ship) + kg * @shift(place).0
  claim result.sum(weight => weight.kg * weight.offset)
    == total_moment_across(@ship) + kg * @shift(place).1

  var weights = stowed_weights(@ship)
  if place is :stowed { return weights }
  weights[@chosen + 1].kg -= kg
  if place is :hanging(offset) {
    weights.push(Weight { name: "On the hook", kg, height: @ship.tip_height(), offset })
  }

  weights
}

// What each lifted kilogram adds to the moments up and across. A hanging load counts as if it had
// been moved to the crane's tip.
pub spec fn Job.shift(self, place: Place) -> (Int, Int) {
  (height, offset) = (@lot().height.units, @lot().offset.units)
  match place {
    :stowed => (0, 0)
    :hanging(hook) => (@ship.tip_height() - height, hook - offset)
    :landed => (-height, -offset)
  }
}

pub fn Job.loading(self, kg: Int, place: Place) -> Loading {
  require 0 <= kg <= @lot().kg
  claim result.kg == total_kg(@ship) - (if place is :landed { kg } else { 0 }) and result.kg > 0
  claim result.slosh == total_slosh(@ship)
  claim result.moment_up == total_moment_up(@ship) + kg * @shift(place).0
  claim result.moment_across == total_moment_across(@ship) + kg * @shift(place).1

  add_up(@weights(kg, place))
}

// The boat leaves with `kg` of the chosen lot, which comes off its order.
pub fn Job.send_ashore(edit self, kg: Kilograms) {
  require kg <= @lot().kg
  proved require not @lot().is_broken_by(kg)
  claim @lot().kg == old @lot().kg - kg
  claim @lot().ordered_kg == max(old @lot().ordered_kg - kg, 0)
  claim total_kg(@ship) == total_kg(old @ship) - kg

  // She's left just as she was when the load was landed, which is what the solver has checked.
  claim total_moment_up(@ship) == total_moment_up(old @ship) + kg * (old self).shift(:landed).0
  claim total_moment_across(@ship)
    == total_moment_across(old @ship) + kg * (old self).shift(:landed).1
  claim identical(self, Job { ..old self, ship: Ship { ..old @ship, lots: @ship.lots } })

  edit lot = @ship.lots[@chosen]
  lot.kg -= kg
  lot.ordered_kg -= min(kg, lot.ordered_kg)
}
