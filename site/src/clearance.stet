// Decides whether the crane has room to work when it's swung right out. Like stability.stet, it
// works in whole numbers. Lengths are in centimetres, and a slope is a tangent in millionths.
import ./ship { Ship }
import ./stability { Condition, is_held_at, million }

// A plumb line from the tip doesn't fall inside her starboard bilge. Either she has no list to
// port, or its tangent is at most the reach ÷ the tip's height above the keel.
pub spec fn hook_clears_her_side(ship: Ship, condition: Condition) -> Bool {
  condition.heeling >= 0 or any slope in 0..=million {
    is_held_at(ship.hull, condition, slope)
      and slope * ship.tip_height() <= million * ship.crane.reach.units
  }
}
