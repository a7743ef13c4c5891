// Decides whether the crane has room to work when it's swung right out. Like stability.stet, it
// works in whole numbers. Lengths are in centimetres, and a slope is a tangent in millionths.
import ./loading { Loading }
import ./ship { Ship, cubic_metre, sea_density }
import ./stability { Condition, condition_of, is_between, is_held_at, million }
import ./stability { immersion, righting_moment, stiffness, waterplane_moment }

// What the crane has to keep clear of.
pub type Clearance = sea | side

const least_tip_height = 100

// At `slope` to starboard, the draught plus the tip's offset × t is a metre short of its height.
spec fn has_tip_height(ship: Ship, kg: Int, slope: Int) -> Bool {
  per_centimetre = sea_density * ship.hull.length.units * ship.hull.beam.units
  million * cubic_metre * kg + per_centimetre * ship.tip_offset() * slope
    <= million * per_centimetre * (ship.tip_height() - 100)
}

// The tip is at least a metre above the sea, measured parallel to her side. A list to port only
// raises it, so then she's taken as upright.
pub spec fn tip_clears_the_sea(ship: Ship, condition: Condition) -> Bool {
  any slope in 0..=million {
    (condition.heeling <= 0 or is_held_at(ship.hull, condition, slope))
      and has_tip_height(ship, condition.kg, slope)
  }
}

// A plumb line from the tip doesn't fall inside her starboard bilge. Either she has no list to
// port, or its tangent is at most the reach ÷ the tip's height above the keel.
pub spec fn hook_clears_her_side(ship: Ship, condition: Condition) -> Bool {
  condition.heeling >= 0 or any slope in 0..=million {
    is_held_at(ship.hull, condition, slope)
      and slope * ship.tip_height() <= million * ship.crane.reach.units
  }
}

pub spec fn is_clear_of(ship: Ship, condition: Condition, clearance: Clearance) -> Bool {
  match clearance {
    :sea => tip_clears_the_sea(ship, condition)
    :side => hook_clears_her_side(ship, condition)
  }
}

pub spec fn has_room(ship: Ship, condition: Condition) -> Bool {
  tip_clears_the_sea(ship, condition) and hook_clears_her_side(ship, condition)
}

// Whether she comes to rest at `steepest` or sooner, on whichever side she leans.
fn is_held_by(ship: Ship, loading: Loading, steepest: Int) -> Bool {
  require stiffness(ship.hull, loading) >= 0, steepest >= 0
  claim result == any slope in 0..=million {
    slope <= steepest and is_held_at(ship.hull, condition_of(ship.hull, loading), slope)
  }

  walls = waterplane_moment(ship.hull) - loading.slosh
  loading.moment_across.abs()
    <= righting_moment(stiffness(ship.hull, loading), walls, min(steepest, million))
}

pub fn is_tip_clear(ship: Ship, loading: Loading) -> Bool {
  require stiffness(ship.hull, loading) >= 0
  claim result == tip_clears_the_sea(ship, condition_of(ship.hull, loading))

  // How far the tip may come down from upright, in centimetres times the immersion.
  sinks = i128(immersion(ship.hull))
  spare = sinks * (ship.tip_height() - least_tip_height) - i128(loading.kg) * cubic_metre
  steepest = Int((million * spare).floor_div(sinks * ship.tip_offset()))
  prove every slope: Int {
    (slope <= steepest) == has_tip_height(ship, loading.kg, slope)
  }

  steepest >= 0 and (loading.moment_across <= 0 or is_held_by(ship, loading, steepest))
}

pub fn is_hook_clear(ship: Ship, loading: Loading) -> Bool {
  require stiffness(ship.hull, loading) >= 0
  claim result == hook_clears_her_side(ship, condition_of(ship.hull, loading))

  steepest = million * ship.crane.reach.units / ship.tip_height()
  loading.moment_across >= 0 or is_held_by(ship, loading, steepest)
}

// Returns the clearance that this loading breaks, if it breaks any.
pub fn fouled(ship: Ship, loading: Loading) -> Clearance? {
  require stiffness(ship.hull, loading) >= 0
  claim (result is none) == has_room(ship, condition_of(ship.hull, loading))
  claim if result is some(found) {
    not is_clear_of(ship, condition_of(ship.hull, loading), found)
  }

  if not is_tip_clear(ship, loading) { return :sea }
  if is_hook_clear(ship, loading) { none } else { :side }
}

// Gives her the best of two loadings in every way. If the hook is inside her side even then, so it
// is for every loading between them.
pub fn all_foul_between(ship: Ship, lighter: Loading, heavier: Loading) -> Bool {
  claim every condition: Condition {
    if result and is_between(ship.hull, lighter, heavier, condition) {
      not hook_clears_her_side(ship, condition)
    }
  }

  moment_across = max(lighter.moment_across, heavier.moment_across)
  best = Loading { ..lighter, kg: heavier.kg, moment_across }
  stiffness(ship.hull, best) >= 0 and not is_hook_clear(ship, best)
}

// Less weight, more stiffness and less heeling to starboard never bring the tip nearer the sea.
pub proof fn tip_clears_if_easier(ship: Ship, hard: Condition, easy: Condition) {
  require tip_clears_the_sea(ship, hard), easy.kg <= hard.kg, easy.slosh == hard.slosh
  require easy.stiffness >= hard.stiffness, easy.heeling <= hard.heeling
  claim tip_clears_the_sea(ship, easy)
}
