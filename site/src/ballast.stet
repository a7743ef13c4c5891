// Decides which pumpings the plan may use. Like stability.stet, it works in whole numbers.
import ./level { stays_dry_as_drawn }
import ./loading { stowed_loading, total_moment_across, total_moment_up, total_slosh }
import ./pump { Pump, Transfer, can_pump, pumped }
import ./ship { Ship, Tank }
import ./stability {
  Condition, Limits, breach, condition_of, is_deck_dry, is_within, keeps_deck_dry,
}
import ./swing { stowed }

// What a row may pump, least first: either way, each multiple of the step and as much as will go.
pub fn transfers(ship: Ship, pump: Pump) -> List<Transfer> {
  require pump.is_among(ship.tanks.size)
  claim every transfer in result { can_pump(ship, transfer) and transfer.kg > 0 }

  (some(from), some(to)) = (pump.from, pump.to) else return []
  if pump.mismatch(ship) is not none { return [] }
  step = min(ship.tanks[from].capacity(), ship.tanks[to].capacity()).ceil_div(100)
  (one_way(ship, from, to, step) + one_way(ship, to, from, step)).sorted_by(transfer => transfer.kg)
}

fn one_way(ship: Ship, from: Int, to: Int, step: Int) -> List<Transfer> {
  most = min(ship.tanks[from].kg(), ship.tanks[to].room())
  List.filled_by(most.ceil_div(step), i => Transfer { from, to, kg: min((i + 1) * step, most) })
}

// The ship once `kg` of the transfer has gone across.
fn partway(ship: Ship, transfer: Transfer, kg: Int) -> Ship {
  proved require can_pump(ship, transfer) and 0 <= kg <= transfer.kg

  pumped(ship, Transfer { ..transfer, kg })
}

// The free surface that's to come if a tank is empty or full.
fn slosh_to_come(ship: Ship, transfer: Transfer) -> Int {
  (source, target) = (ship.tanks[transfer.from], ship.tanks[transfer.to])
  source.slosh_if_slack() - source.slosh() + target.slosh_if_slack() - target.slosh()
}

// With both tanks counted as slack, she's within 20° and the least freeboard and GM.
spec fn is_fit_for(ship: Ship, limits: Limits, transfer: Transfer) -> Bool {
  (now, more) = (stowed(ship), slosh_to_come(ship, transfer))
  slack = Condition { ..now, stiffness: now.stiffness - more, slosh: now.slosh + more }
  is_within(ship.hull, slack, Limits { ..limits, heel: 20 })
}

pub spec fn may_pump(ship: Ship, limits: Limits, transfer: Transfer) -> Bool {
  can_pump(ship, transfer)
    and is_fit_for(ship, limits, transfer)
    and is_fit_for(pumped(ship, transfer), limits, transfer)
    and every kg in 1..transfer.kg {
      keeps_deck_dry(ship.hull, stowed(partway(ship, transfer, kg)))
    }
}

// At every kilogram, she's stable and her deck edge is dry, however her liquids lie.
pub spec fn is_harmless(ship: Ship, transfer: Transfer) -> Bool {
  can_pump(ship, transfer) and every kg in 0..=transfer.kg {
    during = partway(ship, transfer, kg)
    stowed(during).stiffness > 0 and stays_dry_as_drawn(during, stowed(during))
  }
}

pub fn is_safe_to_pump(ship: Ship, limits: Limits, transfer: Transfer) -> Bool {
  proved require can_pump(ship, transfer)
  claim result == may_pump(ship, limits, transfer)
  claim if result { is_harmless(ship, transfer) }

  proof if may_pump(ship, limits, transfer) { the_test_is_enough(ship, limits, transfer) }
  is_fit(ship, limits, transfer)
    and is_fit(pumped(ship, transfer), limits, transfer)
    and stays_dry(ship, transfer, 1, transfer.kg - 1)
}

proof fn the_test_is_enough(ship: Ship, limits: Limits, transfer: Transfer) {
  require may_pump(ship, limits, transfer)
  claim is_harmless(ship, transfer)

  // The two ends are dry, and the test covers the rest.
  less_slosh_is_no_worse(ship, limits, transfer)
  less_slosh_is_no_worse(pumped(ship, transfer), limits, transfer)
  prove every kg in 0..=transfer.kg {
    during = partway(ship, transfer, kg)
    stowed(during).stiffness > 0 and stays_dry_as_drawn(during, stowed(during))
  } by {
    during = partway(ship, transfer, kg)
    prove keeps_deck_dry(ship.hull, stowed(during))
  }
}

// A tank that's really empty or full only makes her stiffer than she was counted.
proof fn less_slosh_is_no_worse(ship: Ship, limits: Limits, transfer: Transfer) {
  require 0 <= transfer.from < ship.tanks.size, 0 <= transfer.to < ship.tanks.size
  require is_fit_for(ship, limits, transfer)
  claim keeps_deck_dry(ship.hull, stowed(ship))

  (now, more) = (stowed(ship), slosh_to_come(ship, transfer))
  slack = Condition { ..now, stiffness: now.stiffness - more, slosh: now.slosh + more }
  stability.any_limits_keep_the_deck_dry(ship.hull, slack, Limits { ..limits, heel: 20 })
  stability.is_dry_if_easier(ship.hull, slack, now)
}

fn is_fit(ship: Ship, limits: Limits, transfer: Transfer) -> Bool {
  claim result == is_fit_for(ship, limits, transfer)

  var loading = stowed_loading(ship)
  loading.slosh += slosh_to_come(ship, transfer)
  breach(ship.hull, loading, Limits { ..limits, heel: 20 }) is none
}

// Whether she's stable and dry at each kilogram from `low` to `high`. A range passes at once if
// she would be with the worst of both its ends, and otherwise it's split.
fn stays_dry(ship: Ship, transfer: Transfer, low: Int, high: Int) -> Bool {
  proved require can_pump(ship, transfer) and 0 < low and high < transfer.kg
  decreases max(high - low + 1, 0)
  claim result == every kg in low..=high {
    keeps_deck_dry(ship.hull, stowed(partway(ship, transfer, kg)))
  }

  if low > high or is_dry_at_worst(ship, transfer, low, high) { return true }
  middle = (low + high) / 2
  is_deck_dry(ship.hull, stowed_loading(partway(ship, transfer, middle)))
    and stays_dry(ship, transfer, low, middle - 1)
    and stays_dry(ship, transfer, middle + 1, high)
}

// Each tank is as full as it gets, and she's heeled as hard as she is at either end.
fn is_dry_at_worst(ship: Ship, transfer: Transfer, low: Int, high: Int) -> Bool {
  proved require can_pump(ship, transfer) and 0 < low <= high < transfer.kg
  claim every kg in low..=high {
    if result {
      keeps_deck_dry(ship.hull, stowed(partway(ship, transfer, kg)))
    }
  }

  (first, last) = (partway(ship, transfer, low), partway(ship, transfer, high))
  var worst = stowed_loading(first)
  worst.moment_up += moment_up(last.tanks[transfer.to]) - moment_up(first.tanks[transfer.to])
  worst.moment_across = max(worst.moment_across.abs(), stowed_loading(last).moment_across.abs())
  if not is_deck_dry(ship.hull, worst) { return false }

  prove every kg in low..=high {
    keeps_deck_dry(ship.hull, stowed(partway(ship, transfer, kg)))
  } by {
    lies_between(ship, transfer, low, kg, high)
    stability.is_dry_if_easier(
      ship.hull,
      condition_of(ship.hull, worst),
      stowed(partway(ship, transfer, kg)),
    )
  }

  true
}

fn moment_up(tank: Tank) -> Int { tank.kg() * tank.centre() }

proof fn lies_between(ship: Ship, transfer: Transfer, low: Int, kg: Int, high: Int) {
  require can_pump(ship, transfer), 0 < low <= kg <= high < transfer.kg

  spec first = partway(ship, transfer, low)
  spec last = partway(ship, transfer, high)
  spec now = stowed(partway(ship, transfer, kg))
  spec gained = moment_up(last.tanks[transfer.to]) - moment_up(first.tanks[transfer.to])
  claim now.kg == stowed(first).kg and now.slosh == stowed(first).slosh
  claim now.stiffness >= stowed(first).stiffness - gained
  claim min(stowed(first).heeling, stowed(last).heeling)
    <= now.heeling
    <= max(stowed(first).heeling, stowed(last).heeling)

  (source, target) = (ship.tanks[transfer.from], ship.tanks[transfer.to])
  more_liquid_has_more_moment(source, source.kg() - kg, source.kg() - low)
  more_liquid_has_more_moment(target, target.kg() + kg, target.kg() + high)
  only_two_tanks_change(ship, transfer, low)
  only_two_tanks_change(ship, transfer, kg)
  only_two_tanks_change(ship, transfer, high)
  apart = target.offset.units - source.offset.units
  prove min(low * apart, high * apart) <= kg * apart <= max(low * apart, high * apart)
}

proof fn only_two_tanks_change(ship: Ship, transfer: Transfer, kg: Int) {
  require can_pump(ship, transfer), 0 < kg < transfer.kg

  spec source = ship.tanks[transfer.from]
  spec target = ship.tanks[transfer.to]
  spec emptier = source.holding(source.kg() - kg)
  spec fuller = target.holding(target.kg() + kg)
  spec after = partway(ship, transfer, kg)
  claim after.tanks[transfer.to] == fuller
  claim total_moment_up(after)
    == total_moment_up(ship)
      + moment_up(emptier)
      - moment_up(source)
      + moment_up(fuller)
      - moment_up(target)
  claim total_moment_across(after)
    == total_moment_across(ship) + kg * (target.offset.units - source.offset.units)
  claim total_slosh(after) == total_slosh(ship) + slosh_to_come(ship, transfer)
}

proof fn more_liquid_has_more_moment(tank: Tank, less: Int, more: Int) {
  require 0 <= less <= more <= tank.capacity()
  claim moment_up(tank.holding(less)) <= moment_up(tank.holding(more))

  prove tank.holding(less).centre() <= tank.holding(more).centre()
}
