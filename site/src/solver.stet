// Solves for the heaviest lift. A lift has to be within the limits from the moment that it leaves
// its stow until it hangs at full reach, and again once the boat has taken its weight. From full
// reach on, the crane needs room too.
import ./clearance { Clearance, all_foul_between, has_room, hook_clears_her_side }
import ./clearance { is_clear_of, is_hook_clear, is_tip_clear, tip_clears_the_sea }
import ./handover
import ./level { stays_above_the_sea, stays_dry_as_drawn }
import ./loading { Job }
import ./ship { Kilograms, Lot, Ship }
import ./stability { Breach, Condition, Limits, all_breach_between, breach }
import ./stability { is_all_but_within, is_to_blame, is_within, keeps_deck_dry }
import ./swing { handing_over, hanging, is_on_the_way, landed, swings_within }

pub type Stage = pick_up | full_reach | landing

pub type Obstacle =
  | no_more_cargo
  | tip_too_low
  | stowed_outboard
  | crane_rating
  | breach(Stage, Breach)
  | foul(Stage, Clearance)

// The heaviest lift that splits no pack, which is 0 if there's none, and what stands in the way of
// its `next_load`. If a piece can't go but part of it could have, `excess_kg` is the rest.
pub data Suggestion { kg: Kilograms, obstacle: Obstacle, excess_kg: Kilograms? = none }

// The next load up from a suggestion, which is the one that its reason is against.
pub data NextLoad { kind: LoadKind, kg: Int }

pub type LoadKind = one_kilogram | kilogram_more | one_pack | pack_more | all_of_it | whole_piece

pub fn next_load(lot: Lot, suggested_kg: Kilograms) -> NextLoad {
  if suggested_kg == lot.kg { return NextLoad { kind: :kilogram_more, kg: lot.kg + 1 } }
  if lot.is_one_piece { return NextLoad { kind: :whole_piece, kg: lot.kg } }

  kg = suggested_kg + lot.pack_kg
  if kg > lot.kg { return NextLoad { kind: :all_of_it, kg: lot.kg } }
  if lot.pack_kg == 1 {
    NextLoad { kind: if suggested_kg == 0 { :one_kilogram } else { :kilogram_more }, kg }
  } else {
    NextLoad { kind: if suggested_kg == 0 { :one_pack } else { :pack_more }, kg }
  }
}

spec fn can_swing(job: Job, limits: Limits, kg: Int) -> Bool {
  0 <= kg <= min(job.lot().kg, job.ship.crane.rating)
    and job.lot().height.units < job.ship.tip_height()
    and 2 * job.lot().offset.units <= job.ship.hull.beam.units
    and swings_within(job, limits, kg)
    and tip_clears_the_sea(job.ship, hanging(job, kg, job.ship.tip_offset()))
}

spec fn can_land(job: Job, limits: Limits, kg: Int) -> Bool {
  is_within(job.ship.hull, landed(job, kg), limits)
    and hook_clears_her_side(job.ship, landed(job, kg))
}

// It would be allowed if any part of the lot could go, even of one that's one piece.
spec fn is_allowed_if_divisible(job: Job, limits: Limits, kg: Int) -> Bool {
  can_swing(job, limits, kg)
    and can_land(job, limits, kg)
    and every taken in 0..=kg { has_room(job.ship, handing_over(job, kg, taken)) }
}

pub spec fn is_allowed(job: Job, limits: Limits, kg: Int) -> Bool {
  is_allowed_if_divisible(job, limits, kg) and not job.lot().is_broken_by(kg)
}

spec fn hands_over_within(job: Job, limits: Limits, kg: Int) -> Bool {
  every taken in 0..=kg {
    is_all_but_within(job.ship.hull, handing_over(job, kg, taken), limits)
      and has_room(job.ship, handing_over(job, kg, taken))
  }
}

// The solver looks only before and after the boat takes the weight, and that's enough.
proof fn is_safe_in_between(job: Job, limits: Limits, kg: Int) {
  require can_swing(job, limits, kg), can_land(job, limits, kg)
  claim is_allowed_if_divisible(job, limits, kg) and hands_over_within(job, limits, kg)

  prove every taken in 0..=kg {
    is_all_but_within(job.ship.hull, handing_over(job, kg, taken), limits)
      and has_room(job.ship, handing_over(job, kg, taken))
  } by {
    handover.the_ends_are_enough(job, limits, kg, taken)
  }
}

// Whether it would be true to give `found` as the reason against lifting `kg`.
spec fn is_in_the_way(job: Job, limits: Limits, kg: Int, found: Obstacle) -> Bool {
  (ship, lot) = (job.ship, job.lot())
  match found {
    :no_more_cargo => kg > lot.kg
    :tip_too_low => ship.tip_height() <= lot.height.units
    :stowed_outboard => 2 * lot.offset.units > ship.hull.beam.units
    :crane_rating => kg > ship.crane.rating
    :breach(stage, limit) => is_to_blame(ship.hull, at_stage(job, kg, stage), limits, limit)

    // A clearance is named only if she keeps to the other limits at that stage.
    :foul(stage, clearance) => stage is not :pick_up
      and is_within(ship.hull, at_stage(job, kg, stage), limits)
      and not is_clear_of(ship, at_stage(job, kg, stage), clearance)
  }
}

spec fn at_stage(job: Job, kg: Int, stage: Stage) -> Condition {
  match stage {
    :pick_up => hanging(job, kg, job.lot().offset.units)
    :full_reach => hanging(job, kg, job.ship.tip_offset())
    :landing => landed(job, kg)
  }
}

// Returns the first thing that's wrong with lifting `kg`, if anything is. It doesn't ask whether
// the lot can be split.
pub fn obstacle(job: Job, limits: Limits, kg: Int) -> Obstacle? {
  require kg >= 0
  claim (result is none) == is_allowed_if_divisible(job, limits, kg)
  claim if result is some(found) { is_in_the_way(job, limits, kg, found) }

  if obstacle_to_swing(job, limits, kg) is some(found) { return found }
  prove handing_over(job, kg, 0) == hanging(job, kg, job.ship.tip_offset())
  if not is_hook_clear(job.ship, job.at_full_reach(kg)) { return :foul(:full_reach, :side) }
  if obstacle_to_land(job, limits, kg) is some(found) { return found }
  proof is_safe_in_between(job, limits, kg)
  none
}

fn obstacle_to_swing(job: Job, limits: Limits, kg: Int) -> Obstacle? {
  require kg >= 0
  claim (result is none) == can_swing(job, limits, kg)
  claim if result is some(found) { is_in_the_way(job, limits, kg, found) }

  if kg > job.lot().kg { return :no_more_cargo }
  if not job.can_reach() { return :tip_too_low }
  if job.is_outboard() { return :stowed_outboard }
  if kg > job.ship.crane.rating { return :crane_rating }

  (stow, tip) = (job.lot().offset.units, job.ship.tip_offset())
  if breach_hanging(job, limits, kg, stow) is some(limit) { return :breach(:pick_up, limit) }
  if breach_hanging(job, limits, kg, tip) is some(limit) { return :breach(:full_reach, limit) }
  proof swing.the_ends_are_worst(job, limits, kg, kg)
  if is_tip_clear(job.ship, job.at_full_reach(kg)) { none } else { :foul(:full_reach, :sea) }
}

fn breach_hanging(job: Job, limits: Limits, kg: Int, offset: Int) -> Breach? {
  require 0 <= kg <= job.lot().kg
  claim (result is none) == is_within(job.ship.hull, hanging(job, kg, offset), limits)
  claim if result is some(limit) {
    is_to_blame(job.ship.hull, hanging(job, kg, offset), limits, limit)
  }

  breach(job.ship.hull, job.loading(kg, :hanging(offset)), limits)
}

fn obstacle_to_land(job: Job, limits: Limits, kg: Int) -> Obstacle? {
  require 0 <= kg <= job.lot().kg
  claim (result is none) == can_land(job, limits, kg)
  claim if result is some(found) { is_in_the_way(job, limits, kg, found) }

  loading = job.loading(kg, :landed)
  if breach(job.ship.hull, loading, limits) is some(limit) { return :breach(:landing, limit) }
  if is_hook_clear(job.ship, loading) { none } else { :foul(:landing, :side) }
}

// Each comment begins one of README.md's promises about the suggestion.
pub fn heaviest_lift(job: Job, limits: Limits) -> Suggestion {
  spec lot = job.lot()
  claim terminates

  // It's allowed, and no heavier lift is, unless that would split a pack.
  claim result.kg == 0 or is_allowed(job, limits, result.kg)
  claim every heavier: Int {
    if heavier > result.kg and not lot.splits_a_pack(heavier) {
      not is_allowed(job, limits, heavier)
    }
  }

  // It's a whole number of packs, or all of the lot.
  claim result.kg % lot.pack_kg == 0 or result.kg == lot.kg

  // Part of a one-piece lot is never suggested.
  claim not lot.is_broken_by(result.kg) and has_the_true_excess(job, limits, result)

  // The reason is true.
  claim obstacle(job, limits, refused_kg(lot, result.kg)) == some(result.obstacle)

  // No suggested lift puts the deck edge under water.
  claim result.kg == 0 or keeps_the_deck_edge_dry(job, result.kg)

  // She keeps to your limits and both clearances while the boat takes the weight.
  claim result.kg == 0 or hands_over_within(job, limits, result.kg)

  (whole_kg, most) = (job.lot().kg, heaviest_in_packs(job, limits))
  is_held_back = job.lot().is_one_piece and most < whole_kg
  kg = if is_held_back { 0 } else { most }
  proof if kg > 0 { an_allowed_lift_is_harmless(job, limits, kg) }
  refused = next_load(job.lot(), kg)
  Suggestion {
    kg,
    obstacle: obstacle(job, limits, refused.kg) else panic("a heavier lift is allowed"),
    excess_kg: if is_held_back and most > 0 { whole_kg - most } else { none },
  }
}

// A piece that can't go is too heavy by its weight less the most that could if it were divisible.
// It has no excess if none of it could, and nor has any other lot.
spec fn has_the_true_excess(job: Job, limits: Limits, suggestion: Suggestion) -> Bool {
  lot = job.lot()
  is_held_back = lot.is_one_piece and suggestion.kg < lot.kg
  match suggestion.excess_kg {
    some(excess) => is_held_back
      and 0 < excess < lot.kg
      and is_heaviest_if_divisible(job, limits, lot.kg - excess)
    none => not is_held_back or is_heaviest_if_divisible(job, limits, 0)
  }
}

spec fn is_heaviest_if_divisible(job: Job, limits: Limits, kg: Int) -> Bool {
  (kg == 0 or is_allowed_if_divisible(job, limits, kg)) and every heavier: Int {
    if heavier > kg { not is_allowed_if_divisible(job, limits, heavier) }
  }
}

// The reason has to be against a pack more, or all of the lot if that's less or it's one piece.
spec fn refused_kg(lot: Lot, kg: Int) -> Int {
  if kg == lot.kg { return kg + 1 }
  if lot.is_one_piece { lot.kg } else { min(kg + lot.pack_kg, lot.kg) }
}

// The harm, which doesn't depend on the limits. It's dry as the hook takes the weight from the
// stow, all through the swing, as the boat takes the weight, and once it's landed.
spec fn keeps_the_deck_edge_dry(job: Job, kg: Int) -> Bool {
  (ship, stow) = (job.ship, job.lot().offset.units)
  (every borne in 0..=kg { is_dry(ship, hanging(job, borne, stow)) })
    and (every offset: Int {
      if is_on_the_way(job, offset) { is_dry(ship, hanging(job, kg, offset)) }
    })
    and (every taken in 0..=kg { stays_above_the_sea(ship, handing_over(job, kg, taken)) })
    and is_dry(ship, landed(job, kg))
}

// It's so both by the formula and with each tank's liquid level, even against its top or floor.
spec fn is_dry(ship: Ship, condition: Condition) -> Bool {
  keeps_deck_dry(ship.hull, condition) and stays_dry_as_drawn(ship, condition)
}

proof fn an_allowed_lift_is_harmless(job: Job, limits: Limits, kg: Int) {
  require is_allowed_if_divisible(job, limits, kg)
  claim keeps_the_deck_edge_dry(job, kg) and hands_over_within(job, limits, kg)

  (ship, stow) = (job.ship, job.lot().offset.units)
  is_safe_in_between(job, limits, kg)

  // Part of the weight on the hook is the same as a lighter load.
  prove every borne in 0..=kg { is_dry(ship, hanging(job, borne, stow)) } by {
    a_lighter_load_swings(job, limits, kg, borne)
    stability.any_limits_keep_the_deck_dry(ship.hull, hanging(job, borne, stow), limits)
  }

  prove every taken in 0..=kg { stays_above_the_sea(ship, handing_over(job, kg, taken)) } by {
    level.any_limits_keep_her_above_the_sea(ship, handing_over(job, kg, taken), limits)
  }
}

// The heaviest lift that splits no pack, or 0. A piece is treated as if it were a loose lot.
// These claims show that the panic in `heaviest_lift` is never reached.
fn heaviest_in_packs(job: Job, limits: Limits) -> Kilograms {
  claim result == 0 or is_allowed_if_divisible(job, limits, result)
  claim not job.lot().splits_a_pack(result)
  claim every heavier: Int {
    if heavier > result and not job.lot().splits_a_pack(heavier) {
      not is_allowed_if_divisible(job, limits, heavier)
    }
  }

  // Rounding down isn't enough, since a lighter load may not be one that can be landed. So the
  // search goes on from there.
  var most = heaviest_swing(job, limits)
  loop {
    invariant most <= job.lot().kg and (most == 0 or can_swing(job, limits, most))
    invariant every heavier: Int {
      if heavier > most and not job.lot().splits_a_pack(heavier) {
        not is_allowed_if_divisible(job, limits, heavier)
      }
    }

    kg = heaviest_landing(job, limits, 1, most) else return 0
    odd_kg = kg % job.lot().pack()
    if odd_kg == 0 or kg == job.lot().kg {
      proof is_safe_in_between(job, limits, kg)
      return kg
    }

    most = kg - odd_kg
  }
}

// The most that can be taken out to full reach, or 0. Anything lighter can be too, so it bisects.
fn heaviest_swing(job: Job, limits: Limits) -> Kilograms {
  claim result <= job.lot().kg
  claim every kg: Int {
    if kg > 0 { can_swing(job, limits, kg) == (kg <= result) }
  }

  var allowed = 0, refused = job.lot().kg + 1
  while refused - allowed > 1 {
    invariant allowed == 0 or can_swing(job, limits, allowed)
    invariant not can_swing(job, limits, refused)

    middle = (allowed + refused) / 2
    if obstacle_to_swing(job, limits, middle) is none { allowed = middle } else { refused = middle }
  }

  prove every kg: Int {
    if kg > 0 { can_swing(job, limits, kg) == (kg <= allowed) }
  } by {
    // Everything below what's allowed swings, and nothing above what's refused does.
    if kg <= allowed { a_lighter_load_swings(job, limits, allowed, kg) }
    if kg >= refused and can_swing(job, limits, kg) {
      a_lighter_load_swings(job, limits, kg, refused)
    }
  }

  allowed
}

proof fn a_lighter_load_swings(job: Job, limits: Limits, kg: Int, lighter: Int) {
  require 0 <= lighter <= kg, can_swing(job, limits, kg)
  claim can_swing(job, limits, lighter)

  tip = job.ship.tip_offset()
  swing.the_ends_are_worst(job, limits, kg, lighter)
  clearance.tip_clears_if_easier(job.ship, hanging(job, kg, tip), hanging(job, lighter, tip))
}

// The most from `low` to `high` that can be landed. A heavy load may leave her better off than a
// lighter one would, so this can't bisect. It searches from the top, and skips hopeless ranges.
fn heaviest_landing(job: Job, limits: Limits, low: Int, high: Kilograms) -> Kilograms? {
  require low >= 0, high <= job.lot().kg
  decreases max(high - low + 1, 0)
  claim if result is some(kg) { low <= kg <= high and can_land(job, limits, kg) }
  claim every kg in low..=high {
    if can_land(job, limits, kg) { result is some(most) and kg <= most }
  }

  if low > high { return none }
  if obstacle_to_land(job, limits, high) is none { return high }
  if low == high { return none }
  (lighter, heavier) = (job.loading(high, :landed), job.loading(low, :landed))
  if all_breach_between(job.ship.hull, lighter, heavier, limits)
      or all_foul_between(job.ship, lighter, heavier) {
    prove every kg in low..=high { not can_land(job, limits, kg) } by {
      swing.lands_between(job, low, kg, high, heavier, lighter)
    }

    return none
  }

  middle = (low + high) / 2
  if heaviest_landing(job, limits, middle + 1, high - 1) is some(kg) { return kg }
  heaviest_landing(job, limits, low, middle)
}
