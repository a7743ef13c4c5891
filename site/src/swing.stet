// What a lift does to the ship at every point of its swing. Only proofs use this file.
import ./loading { Job, Loading, total_kg, total_moment_across, total_moment_up, total_slosh }
import ./ship { Ship }
import ./stability { Condition, Limits, condition_of, is_between, is_within, metacentre_moment }

// Whether the hook passes over `offset` on its way from the stow to full reach.
pub spec fn is_on_the_way(job: Job, offset: Int) -> Bool {
  (from, to) = (job.lot().offset.units, job.ship.tip_offset())
  min(from, to) <= offset <= max(from, to)
}

// Nothing is on the hook.
pub spec fn stowed(ship: Ship) -> Condition {
  Condition {
    kg: total_kg(ship),
    stiffness: metacentre_moment(ship.hull, total_kg(ship))
      - total_moment_up(ship)
      - total_slosh(ship),
    heeling: total_moment_across(ship),
    slosh: total_slosh(ship),
  }
}

// The ship weighs what she did, but the load has in effect been moved to the crane's tip.
pub spec fn hanging(job: Job, kg: Int, offset: Int) -> Condition {
  (ship, lot) = (job.ship, job.lot())
  moment_up = total_moment_up(ship) + kg * (ship.tip_height() - lot.height.units)
  Condition {
    kg: total_kg(ship),
    stiffness: metacentre_moment(ship.hull, total_kg(ship)) - moment_up - total_slosh(ship),
    heeling: total_moment_across(ship) + kg * (offset - lot.offset.units),
    slosh: total_slosh(ship),
  }
}

// The boat has the load, and the ship is that much lighter.
pub spec fn landed(job: Job, kg: Int) -> Condition {
  (ship, lot) = (job.ship, job.lot())
  moment_up = total_moment_up(ship) - kg * lot.height.units
  Condition {
    kg: total_kg(ship) - kg,
    stiffness: metacentre_moment(ship.hull, total_kg(ship) - kg) - moment_up - total_slosh(ship),
    heeling: total_moment_across(ship) - kg * lot.offset.units,
    slosh: total_slosh(ship),
  }
}

// The hook is at full reach, and the boat has `taken` some of a lift of `kg`. That goes from none
// of it, when the load is hanging, to all of it, when it has landed.
pub spec fn handing_over(job: Job, kg: Int, taken: Int) -> Condition {
  (ship, lot, hung) = (job.ship, job.lot(), kg - taken)
  moment_up = total_moment_up(ship) - kg * lot.height.units + hung * ship.tip_height()
  Condition {
    kg: total_kg(ship) - taken,
    stiffness: metacentre_moment(ship.hull, total_kg(ship) - taken) - moment_up - total_slosh(ship),
    heeling: total_moment_across(ship) - kg * lot.offset.units + hung * ship.tip_offset(),
    slosh: total_slosh(ship),
  }
}

pub spec fn swings_within(job: Job, limits: Limits, kg: Int) -> Bool {
  every offset: Int {
    if is_on_the_way(job, offset) { is_within(job.ship.hull, hanging(job, kg, offset), limits) }
  }
}

// If a lift is within the limits at both ends of its swing, then so is that lift or any lighter one
// all the way between them. That's why the solver only has to look at the ends.
pub proof fn the_ends_are_worst(job: Job, limits: Limits, kg: Int, lighter: Int) {
  require 0 <= lighter <= kg, job.can_reach()
  require is_within(job.ship.hull, hanging(job, kg, job.lot().offset.units), limits)
  require is_within(job.ship.hull, hanging(job, kg, job.ship.tip_offset()), limits)
  claim swings_within(job, limits, lighter)

  (from, to) = (job.lot().offset.units, job.ship.tip_offset())
  (first, last) = (hanging(job, kg, from), hanging(job, kg, to))
  is_first_worse = max(first.heeling, -first.heeling) > max(last.heeling, -last.heeling)
  worse = if is_first_worse { first } else { last }
  prove every offset: Int {
    if is_on_the_way(job, offset) {
      is_within(job.ship.hull, hanging(job, lighter, offset), limits)
    }
  } by {
    if is_on_the_way(job, offset) {
      stability.is_within_if_easier(job.ship.hull, limits, worse, hanging(job, lighter, offset))
    }
  }
}

pub proof fn lands_between(
  job: Job,
  low: Int,
  kg: Int,
  high: Int,
  heavier: Loading,
  lighter: Loading,
) {
  require 0 <= low <= kg <= high <= job.lot().kg, lighter.kg > 0
  require condition_of(job.ship.hull, heavier) == landed(job, low)
  require condition_of(job.ship.hull, lighter) == landed(job, high)
  claim is_between(job.ship.hull, lighter, heavier, landed(job, kg))

  stability.weight_raises_the_moment(job.ship.hull, total_kg(job.ship) - kg, heavier.kg)
  mul_monotonic(kg, high, job.lot().height.units)
}
