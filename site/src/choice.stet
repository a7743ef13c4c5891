// Chooses the next lift of an order, and the pumping that it needs first.
import ./ballast { is_harmless, is_safe_to_pump, may_pump, transfers }
import ./loading { Job, total_kg }
import ./pump { Transfer, can_pump, pumped }
import ./ship { Kilograms, Ship }
import ./situation { Situation }
import ./solver { is_allowed, obstacle }

// `lot` is its place in the ship's list.
pub data Lift { pumping: Transfer?, lot: Int, kg: Kilograms }

pub fn Lift.pumped_kg(self) -> Int { @pumping?.kg else 0 }

// A lot's next lift is a boat's load in whole packs, or the rest of its order if that's less. A
// boat takes at least one pack, and a piece goes whole.
pub fn next_kg(situation: Situation, index: Int) -> Kilograms {
  require 0 <= index < situation.job.ship.lots.size
  spec to_go = situation.job.ship.lots[index].to_go()
  spec pack = situation.job.ship.lots[index].pack_kg
  spec is_piece = situation.job.ship.lots[index].is_one_piece
  claim result <= to_go and (result > 0) == (to_go > 0)
  claim if is_piece { result == to_go }

  // A boat gets more than its load only if that's less than one pack.
  claim is_piece or result.ceil_div(pack) * pack <= max(situation.boat_kg, pack)

  // Only the last of an order may split a pack, and until then the boat has no room for another.
  claim result == to_go or (result % pack == 0 and result + pack > situation.boat_kg)

  lot = situation.job.ship.lots[index]
  if lot.is_one_piece { return lot.to_go() }
  min(lot.to_go(), max(situation.boat_kg / lot.pack_kg, 1) * lot.pack_kg)
}

fn after(ship: Ship, pumping: Transfer?) -> Ship {
  proved require if pumping is some(transfer) { can_pump(ship, transfer) }

  if pumping is some(transfer) { pumped(ship, transfer) } else { ship }
}

// It's a lot's next lift, and is allowed once its pumping is done.
spec fn can_lift(situation: Situation, lift: Lift) -> Bool {
  ship = situation.job.ship
  0 <= lift.lot < ship.lots.size
    and 0 < lift.kg == next_kg(situation, lift.lot)
    and (if lift.pumping is some(transfer) { can_pump(ship, transfer) })
    and is_allowed(
      Job { ship: after(ship, lift.pumping), chosen: lift.lot },
      situation.limits,
      lift.kg,
    )
}

// And that pumping is one that a row may use.
pub spec fn is_possible(situation: Situation, lift: Lift) -> Bool {
  ship = situation.job.ship
  can_lift(situation, lift)
    and if lift.pumping is some(transfer) {
      transfers(ship, situation.pump).has(transfer) and may_pump(ship, situation.limits, transfer)
    }
}

// The least pumping comes first, then the most still to go, the first lot and the first tank.
fn rank(situation: Situation, lift: Lift) -> (Int, Int, Int, Int) {
  require 0 <= lift.lot < situation.job.ship.lots.size

  (
    lift.pumped_kg(),
    -situation.job.ship.lots[lift.lot].to_go(),
    lift.lot,
    lift.pumping?.from else 0,
  )
}

fn beats(situation: Situation, lift: Lift, best: Lift?) -> Bool {
  if best is some(other) { rank(situation, lift) < rank(situation, other) } else { true }
}

pub fn next_lift(situation: Situation) -> Lift? {
  claim if result is some(lift) { is_possible(situation, lift) }
  claim every other: Lift {
    if is_possible(situation, other) { not beats(situation, other, result) }
  }

  // The harm: its pumping never leaves her unstable or her deck edge under, at any kilogram.
  claim if result?.pumping is some(transfer) { is_harmless(situation.job.ship, transfer) }

  if best_after(situation, none) is some(lift) { return lift }
  var best: Lift? = none
  choices = transfers(situation.job.ship, situation.pump)
  for at, transfer in choices {
    invariant if best is some(found) { is_possible(situation, found) }
    invariant every other: Lift {
      if is_possible(situation, other)
          and other.pumping is some(first)
          and choices[..at].has(first) {
        not beats(situation, other, best)
      }
    }

    if best is some(found) and found.pumped_kg() < transfer.kg { continue }
    lift = best_after(situation, transfer) else continue
    if beats(situation, lift, best)
        and is_safe_to_pump(situation.job.ship, situation.limits, transfer) {
      best = lift
    }
  }

  best
}

fn best_after(situation: Situation, pumping: Transfer?) -> Lift? {
  proved require if pumping is some(transfer) { can_pump(situation.job.ship, transfer) }
  claim if result is some(lift) { lift.pumping == pumping and can_lift(situation, lift) }
  claim every other: Lift {
    if other.pumping == pumping and can_lift(situation, other) {
      not beats(situation, other, result)
    }
  }

  var job = Job { ship: after(situation.job.ship, pumping), chosen: 0 }, best: Lift? = none
  for lot in 0..situation.job.ship.lots.size {
    invariant if best is some(found) { found.pumping == pumping and can_lift(situation, found) }
    invariant every other: Lift {
      if other.lot < lot and other.pumping == pumping and can_lift(situation, other) {
        not beats(situation, other, best)
      }
    }

    lift = Lift { pumping, lot, kg: next_kg(situation, lot) }
    job.chosen = lot
    if lift.kg > 0
        and beats(situation, lift, best)
        and obstacle(job, situation.limits, lift.kg) is none {
      best = lift
    }
  }

  best
}

// Does the lift's pumping, and chooses its lot and weight.
pub fn set_up(take situation: Situation, lift: Lift) -> Situation {
  proved require is_possible(situation, lift)
  claim result.job == Job { ship: after(situation.job.ship, lift.pumping), chosen: lift.lot }
  claim result.lift_kg() == lift.kg and is_allowed(result.job, result.limits, lift.kg)

  Situation {
    ..situation,
    job: Job { ship: after(situation.job.ship, lift.pumping), chosen: lift.lot },
    asked_kg: lift.kg,
  }
}

// What "Set up the next lift" does.
pub fn set_up_the_next(edit situation: Situation) {
  claim total_kg(situation.job.ship) == total_kg((old situation).job.ship)
  claim match next_lift(old situation) {
    some(lift) => situation == set_up(old situation, lift)
      and situation.lift_kg() == lift.kg
      and is_allowed(situation.job, situation.limits, lift.kg)
    none => situation == old situation
  }

  if next_lift(situation) is some(lift) { situation = set_up(situation, lift) }
}
