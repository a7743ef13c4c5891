// Solves for the heaviest lift. A lift has to be within the limits from the moment that it leaves
// its stow until it hangs at full reach, and again once the boat has taken its weight. From full
// reach on, the crane needs room too.
import ./clearance { Clearance, all_foul_between, has_room, hook_clears_her_side }
import ./clearance { is_clear_of, is_hook_clear, is_tip_clear, tip_clears_the_sea }
import ./handover
import ./level { stays_above_the_sea, stays_dry_as_drawn }
import ./loading { Job }
import ./ship { Kilograms }
import ./stability { Breach, Condition, Limits, all_breach_between, breach }
import ./stability { is_all_but_within, is_to_blame, is_within, keeps_deck_dry }
import ./swing { handing_over, hanging, is_on_the_way, landed, swings_within }

pub type Stage = pick_up | full_reach | landing

pub type Obstacle =
  | no_more_cargo
  | tip_too_low
  | stowed_outboard
  | crane_rating
  | breach(Stage, Breach)
  | foul(Stage, Clearance)

// The heaviest lift that splits no pack, which is 0 if there's none, and what stands in the way of
// one pack more, or of all of the lot if that's less. For a one-piece lot that can't go, it's what
// stands in the way of all of it. If part of that could have gone, `excess_kg` is the rest.
pub data Suggestion { kg: Kilograms, obstacle: Obstacle, excess_kg: Kilograms? = none }

spec fn can_swing(job: Job, limits: Limits, kg: Int) -> Bool {
  0 <= kg <= min(job.lot().kg, job.ship.crane.rating)
    and job.lot().height.units < job.ship.tip_height()
    and 2 * job.lot().offset.units <= job.ship.hull.beam.units
    and swings_within(job, limits, kg)
    and tip_clears_the_sea(job.ship, hanging(job, kg, job.ship.tip_offset()))
}

spec fn can_land(job: Job, limits: Limits, kg: Int) -> Bool {
  is_within(job.ship.hull, landed(job, kg), limits)
    and hook_clears_her_side(job.ship, landed(job, kg))
}

spec fn is_allowed_unmarked(job: Job, limits: Limits, kg: Int) -> Bool {
  can_swing(job, limits, kg)
    and can_land(job, limits, kg)
    and every taken in 0..=kg { has_room(job.ship, handing_over(job, kg, taken)) }
}

pub spec fn is_allowed(job: Job, limits: Limits, kg: Int) -> Bool {
  is_allowed_unmarked(job, limits, kg) and not job.lot().is_broken_by(kg)
}

spec fn is_safe_to_hand_over(job: Job, limits: Limits, condition: Condition) -> Bool {
  stays_above_the_sea(job.ship, condition)
    and is_all_but_within(job.ship.hull, condition, limits)
    and has_room(job.ship, condition)
}

// The solver looks only before and after the boat takes the weight, and that's enough.
proof fn is_safe_in_between(job: Job, limits: Limits, kg: Int) {
  require can_swing(job, limits, kg), can_land(job, limits, kg)
  claim is_allowed_unmarked(job, limits, kg)
  claim every taken in 0..=kg {
    is_safe_to_hand_over(job, limits, handing_over(job, kg, taken))
  }

  prove every taken in 0..=kg {
    is_safe_to_hand_over(job, limits, handing_over(job, kg, taken))
  } by {
    handover.the_ends_are_enough(job, limits, kg, taken)
    level.any_limits_keep_her_above_the_sea(job.ship, handing_over(job, kg, taken), limits)
  }
}

// Whether it would be true to give `found` as the reason against lifting `kg`.
spec fn is_in_the_way(job: Job, limits: Limits, kg: Int, found: Obstacle) -> Bool {
  (ship, lot) = (job.ship, job.lot())
  match found {
    :no_more_cargo => kg > lot.kg
    :tip_too_low => ship.tip_height() <= lot.height.units
    :stowed_outboard => 2 * lot.offset.units > ship.hull.beam.units
    :crane_rating => kg > ship.crane.rating
    :breach(stage, limit) => is_to_blame(ship.hull, at_stage(job, kg, stage), limits, limit)

    // A clearance is named only if she keeps to the other limits at that stage.
    :foul(stage, clearance) => stage is not :pick_up
      and is_within(ship.hull, at_stage(job, kg, stage), limits)
      and not is_clear_of(ship, at_stage(job, kg, stage), clearance)
  }
}

spec fn at_stage(job: Job, kg: Int, stage: Stage) -> Condition {
  match stage {
    :pick_up => hanging(job, kg, job.lot().offset.units)
    :full_reach => hanging(job, kg, job.ship.tip_offset())
    :landing => landed(job, kg)
  }
}

// Returns the first thing that's wrong with lifting `kg`, if anything is. It doesn't ask whether
// the lot can be split.
pub fn obstacle(job: Job, limits: Limits, kg: Int) -> Obstacle? {
  require kg >= 0
  claim (result is none) == is_allowed_unmarked(job, limits, kg)
  claim if result is some(found) { is_in_the_way(job, limits, kg, found) }

  if obstacle_to_swing(job, limits, kg) is some(found) { return found }
  prove handing_over(job, kg, 0) == hanging(job, kg, job.ship.tip_offset())
  if not is_hook_clear(job.ship, job.at_full_reach(kg)) { return :foul(:full_reach, :side) }
  if obstacle_to_land(job, limits, kg) is some(found) { return found }
  proof is_safe_in_between(job, limits, kg)
  none
}

fn obstacle_to_swing(job: Job, limits: Limits, kg: Int) -> Obstacle? {
  require kg >= 0
  claim (result is none) == can_swing(job, limits, kg)
  claim if result is some(found) { is_in_the_way(job, limits, kg, found) }

  if kg > job.lot().kg { return :no_more_cargo }
  if not job.can_reach() { return :tip_too_low }
  if job.is_outboard() { return :stowed_outboard }
  if kg > job.ship.crane.rating { return :crane_rating }

  (stow, tip) = (job.lot().offset.units, job.ship.tip_offset())
  if breach_hanging(job, limits, kg, stow) is some(limit) { return :breach(:pick_up, limit) }
  if breach_hanging(job, limits, kg, tip) is some(limit) { return :breach(:full_reach, limit) }
  proof swing.the_ends_are_worst(job, limits, kg, kg)
  if is_tip_clear(job.ship, job.at_full_reach(kg)) { none } else { :foul(:full_reach, :sea) }
}

fn breach_hanging(job: Job, limits: Limits, kg: Int, offset: Int) -> Breach? {
  require 0 <= kg <= job.lot().kg
  claim (result is none) == is_within(job.ship.hull, hanging(job, kg, offset), limits)
  claim if result is some(limit) {
    is_to_blame(job.ship.hull, hanging(job, kg, offset), limits, limit)
  }

  breach(job.ship.hull, job.loading(kg, :hanging(offset)), limits)
}

fn obstacle_to_land(job: Job, limits: Limits, kg: Int) -> Obstacle? {
  require 0 <= kg <= job.lot().kg
  claim (result is none) == can_land(job, limits, kg)
  claim if result is some(found) { is_in_the_way(job, limits, kg, found) }

  loading = job.loading(kg, :landed)
  if breach(job.ship.hull, loading, limits) is some(limit) { return :breach(:landing, limit) }
  if is_hook_clear(job.ship, loading) { none } else { :foul(:landing, :side) }
}

pub fn heaviest_lift(job: Job, limits: Limits) -> Suggestion {
  claim terminates
  claim result.kg == 0 or is_allowed(job, limits, result.kg)
  claim every heavier: Int {
    if heavier > result.kg and not job.lot().splits_a_pack(heavier) {
      not is_allowed(job, limits, heavier)
    }
  }

  // It's a whole number of packs, or all of the lot.
  claim result.kg % job.lot().pack_kg == 0 or result.kg == job.lot().kg

  spec is_held_back = job.lot().is_one_piece and result.kg < job.lot().kg
  spec refused = if result.kg == job.lot().kg {
    result.kg + 1
  } else if is_held_back {
    job.lot().kg
  } else {
    min(result.kg + job.lot().pack_kg, job.lot().kg)
  }

  claim obstacle(job, limits, refused) == some(result.obstacle)

  // A loose lot or a piece loses nothing to packs, and a loose lot is refused one kilogram more.
  claim if job.lot().pack_kg == 1 or job.lot().is_one_piece {
    every heavier: Int {
      if heavier > result.kg { not is_allowed(job, limits, heavier) }
    }
  }

  claim if job.lot().pack_kg == 1 and not is_held_back {
    obstacle(job, limits, result.kg + 1) == some(result.obstacle)
  }

  // A piece is too heavy by its weight less what would be suggested unmarked and loose, if anything
  // would.
  claim match result.excess_kg {
    some(excess) => is_held_back
      and 0 < excess < job.lot().kg
      and is_most_unmarked(job, limits, job.lot().kg - excess)
    none => not is_held_back or is_most_unmarked(job, limits, 0)
  }

  // Part of a one-piece lot is never suggested.
  claim not job.lot().is_broken_by(result.kg)

  // The harm: whatever the limits are, no suggested lift puts her deck edge under at any stage.
  claim every offset: Int {
    if result.kg > 0 and is_on_the_way(job, offset) {
      keeps_deck_dry(job.ship.hull, hanging(job, result.kg, offset))
    }
  }

  claim if result.kg > 0 { keeps_deck_dry(job.ship.hull, landed(job, result.kg)) }

  // Nor does it with each tank's liquid level, whether or not that has met the top or the floor.
  claim every offset: Int {
    if result.kg > 0 and is_on_the_way(job, offset) {
      stays_dry_as_drawn(job.ship, hanging(job, result.kg, offset))
    }
  }

  claim if result.kg > 0 { stays_dry_as_drawn(job.ship, landed(job, result.kg)) }

  // Nor while the hook is taking the weight from the stow.
  claim every borne in 0..=result.kg {
    if result.kg > 0 {
      stays_dry_as_drawn(job.ship, hanging(job, borne, job.lot().offset.units))
    }
  }

  // Nor while the boat is taking the weight, when she keeps to the limits and both clearances.
  claim every taken in 0..=result.kg {
    if result.kg > 0 {
      is_safe_to_hand_over(job, limits, handing_over(job, result.kg, taken))
    }
  }

  (lot, most) = (job.lot(), heaviest_in_packs(job, limits))
  if lot.is_one_piece and most < lot.kg {
    return Suggestion {
      kg: 0,
      obstacle: obstacle(job, limits, lot.kg) else panic("a heavier lift is allowed"),
      excess_kg: if most > 0 { lot.kg - most } else { none },
    }
  }

  proof if most > 0 { is_safe_in_between(job, limits, most) }
  prove every borne in 0..=most {
    if most > 0 {
      stays_dry_as_drawn(job.ship, hanging(job, borne, lot.offset.units))
    }
  } by {
    a_lighter_load_swings(job, limits, most, borne)
    stability.any_limits_keep_the_deck_dry(
      job.ship.hull,
      hanging(job, borne, lot.offset.units),
      limits,
    )
  }

  more = if most == lot.kg { most + 1 } else { min(most + lot.pack(), lot.kg) }
  Suggestion {
    kg: most,
    obstacle: obstacle(job, limits, more) else panic("a heavier lift is allowed"),
  }
}

spec fn is_most_unmarked(job: Job, limits: Limits, kg: Int) -> Bool {
  (kg == 0 or is_allowed_unmarked(job, limits, kg)) and every heavier: Int {
    if heavier > kg { not is_allowed_unmarked(job, limits, heavier) }
  }
}

// The heaviest lift that splits no pack, or 0. A piece is treated as if it were unmarked and loose.
// These claims show that the panics above are never reached.
fn heaviest_in_packs(job: Job, limits: Limits) -> Kilograms {
  claim result == 0 or is_allowed_unmarked(job, limits, result)
  claim not job.lot().splits_a_pack(result)
  claim every heavier: Int {
    if heavier > result and not job.lot().splits_a_pack(heavier) {
      not is_allowed_unmarked(job, limits, heavier)
    }
  }

  // Rounding down isn't enough, since a lighter load may not be one that can be landed. So the
  // search goes on from there.
  var most = heaviest_swing(job, limits)
  loop {
    invariant most <= job.lot().kg and (most == 0 or can_swing(job, limits, most))
    invariant every heavier: Int {
      if heavier > most and not job.lot().splits_a_pack(heavier) {
        not is_allowed_unmarked(job, limits, heavier)
      }
    }

    kg = heaviest_landing(job, limits, 1, most) else return 0
    odd_kg = kg % job.lot().pack()
    if odd_kg == 0 or kg == job.lot().kg {
      proof is_safe_in_between(job, limits, kg)
      return kg
    }

    most = kg - odd_kg
  }
}

// The most that can be taken out to full reach, or 0. Anything lighter can be too, so it bisects.
fn heaviest_swing(job: Job, limits: Limits) -> Kilograms {
  claim result <= job.lot().kg
  claim every kg: Int {
    if kg > 0 { can_swing(job, limits, kg) == (kg <= result) }
  }

  var allowed = 0, refused = job.lot().kg + 1
  while refused - allowed > 1 {
    invariant allowed == 0 or can_swing(job, limits, allowed)
    invariant not can_swing(job, limits, refused)

    middle = (allowed + refused) / 2
    if obstacle_to_swing(job, limits, middle) is none { allowed = middle } else { refused = middle }
  }

  prove every kg: Int {
    if kg > 0 { can_swing(job, limits, kg) == (kg <= allowed) }
  } by {
    // Everything below what's allowed swings, and nothing above what's refused does.
    if kg <= allowed { a_lighter_load_swings(job, limits, allowed, kg) }
    if kg >= refused and can_swing(job, limits, kg) {
      a_lighter_load_swings(job, limits, kg, refused)
    }
  }

  allowed
}

proof fn a_lighter_load_swings(job: Job, limits: Limits, kg: Int, lighter: Int) {
  require 0 <= lighter <= kg, can_swing(job, limits, kg)
  claim can_swing(job, limits, lighter)

  tip = job.ship.tip_offset()
  swing.the_ends_are_worst(job, limits, kg, lighter)
  clearance.tip_clears_if_easier(job.ship, hanging(job, kg, tip), hanging(job, lighter, tip))
}

// The most from `low` to `high` that can be landed. A heavy load may leave her better off than a
// lighter one would, so this can't bisect. It searches from the top, and skips hopeless ranges.
fn heaviest_landing(job: Job, limits: Limits, low: Int, high: Kilograms) -> Kilograms? {
  require low >= 0, high <= job.lot().kg
  decreases max(high - low + 1, 0)
  claim if result is some(kg) { low <= kg <= high and can_land(job, limits, kg) }
  claim every kg in low..=high {
    if can_land(job, limits, kg) { result is some(most) and kg <= most }
  }

  if low > high { return none }
  if obstacle_to_land(job, limits, high) is none { return high }
  if low == high { return none }
  (lighter, heavier) = (job.loading(high, :landed), job.loading(low, :landed))
  if all_breach_between(job.ship.hull, lighter, heavier, limits)
      or all_foul_between(job.ship, lighter, heavier) {
    prove every kg in low..=high { not can_land(job, limits, kg) } by {
      swing.lands_between(job, low, kg, high, heavier, lighter)
    }

    return none
  }

  middle = (low + high) / 2
  if heaviest_landing(job, limits, middle + 1, high - 1) is some(kg) { return kg }
  heaviest_landing(job, limits, low, middle)
}
