// Decides whether a loading is within the mate's limits. It works in whole numbers, so that its
// verdicts can be proved. Lengths are in centimetres, and moments in kilogram-centimetres.
import json { Json }
import ./loading { Loading }
import ./ship { Hull, Metres, cubic_metre, sea_density }

// A heel is measured as a slope, which is its tangent in millionths.
pub const million = 1_000_000

pub type Degrees = Decimal(1)
pub type HeelLimit = Degrees where 0.5 <= it <= 20, "Enter 0.5 to 20 degrees."
pub type Margin = Metres where 0.01 <= it <= 5, "Enter 0.01 to 5 metres."

// The most heel, and the least freeboard and metacentric height, that a lift may cause.
pub data Limits is Json { heel: HeelLimit, freeboard: Margin, gm: Margin }

// The bilge is a limit because the wall-sided formula is only right while it stays under water.
// Her `lever` runs out if she has so much free surface that she weakens before she reaches a limit.
pub type Breach = heel | deck_edge | stability | bilge | lever

// It's rounded down, so that a slope within it is within the angle.
pub fn Limits.slope(self) -> Int {
  claim 0 <= result <= million

  (F64(@heel).to_radians().tan() * F64(million)).floor().to_int_clamped(0, million)
}

// The kilograms that sink the hull by a centimetre, in millionths.
pub fn immersion(hull: Hull) -> Int {
  claim result > 0

  sea_density * hull.length.units * hull.beam.units
}

pub fn floats(hull: Hull, kg: Int) -> Bool {
  spec volume = hull.length.units * hull.beam.units * hull.depth.units
  claim result == (kg * cubic_metre < volume * sea_density)

  i128(kg) * cubic_metre < i128(immersion(hull)) * hull.depth.units
}

// The weight times KB, the height of the centre of buoyancy, which is half the draught.
pub fn buoyancy_moment(hull: Hull, kg: Int) -> Int {
  Int(i128(kg) * kg * cubic_metre / (2 * immersion(hull)))
}

// The weight times BM, the height of the metacentre above the centre of buoyancy. For a box, it's
// the same at every draught.
pub fn waterplane_moment(hull: Hull) -> Int {
  spec beam = hull.beam.units
  claim result == sea_density * hull.length.units * beam * beam * beam / (12 * cubic_metre)
  claim result >= 0

  Int(i128(immersion(hull)) * hull.beam.units * hull.beam.units / (12 * cubic_metre))
}

// The weight times GM, after the loss to slack tanks. She's stable only if it's above zero.
pub fn stiffness(hull: Hull, loading: Loading) -> Int {
  claim result == condition_of(hull, loading).stiffness

  buoyancy_moment(hull, loading.kg) + waterplane_moment(hull) - loading.moment_up - loading.slosh
}

// What the claims need to know of a loading, in numbers that can't overflow.
pub spec data Condition { kg: Int, stiffness: Int, heeling: Int, slosh: Int }

// The weight times KM, which is draught ÷ 2 + beam² ÷ (12 × draught). Each part is rounded down.
pub spec fn metacentre_moment(hull: Hull, kg: Int) -> Int {
  per_centimetre = sea_density * hull.length.units * hull.beam.units
  kg * kg * cubic_metre / (2 * per_centimetre)
    + per_centimetre * hull.beam.units * hull.beam.units / (12 * cubic_metre)
}

pub spec fn condition_of(hull: Hull, loading: Loading) -> Condition {
  Condition {
    kg: loading.kg,
    stiffness: metacentre_moment(hull, loading.kg) - loading.moment_up - loading.slosh,
    heeling: loading.moment_across,
    slosh: loading.slosh,
  }
}

// The wall-sided formula: at a heel whose tangent is t, she resists a heeling moment of up to
// weight × t × (GM + (BM − the loss to slack tanks) × t² ÷ 2). The loss comes off twice because a
// level liquid climbs the low side of its tank, just as the sea climbs hers.
pub spec fn resistance(stiffness: Int, walls: Int, slope: Int) -> Int {
  2 * million * million * stiffness * slope + walls * slope * slope * slope
}

// If she resists enough at `slope`, she comes to rest there or sooner.
pub spec fn is_held_at(hull: Hull, condition: Condition, slope: Int) -> Bool {
  2 * million * million * million * max(condition.heeling, -condition.heeling)
    <= resistance(condition.stiffness, waterplane_moment(hull) - condition.slosh, slope)
}

// At `slope`, the draught plus half the beam × t is at least `clearance` short of the depth.
pub spec fn has_freeboard(hull: Hull, kg: Int, slope: Int, clearance: Int) -> Bool {
  per_centimetre = sea_density * hull.length.units * hull.beam.units
  2 * million * cubic_metre * kg + per_centimetre * hull.beam.units * slope
    <= 2 * million * per_centimetre * (hull.depth.units - clearance)
}

// At `slope`, half the beam × t is no more than the draught.
pub spec fn has_wet_bilge(hull: Hull, kg: Int, slope: Int) -> Bool {
  sea_density * hull.length.units * hull.beam.units * hull.beam.units * slope
    <= 2 * million * cubic_metre * kg
}

pub spec fn rests_safely_by(hull: Hull, condition: Condition, limits: Limits, slope: Int) -> Bool {
  is_held_at(hull, condition, slope)
    and has_freeboard(hull, condition.kg, slope, limits.freeboard.units)
    and has_wet_bilge(hull, condition.kg, slope)
}

pub spec fn is_within(hull: Hull, condition: Condition, limits: Limits) -> Bool {
  condition.stiffness >= limits.gm.units * condition.kg
    and any slope in 0..=limits.slope() { rests_safely_by(hull, condition, limits, slope) }
}

// The slope at which a side of the ship has risen or sunk by `distance`, which is in centimetres
// times the immersion.
fn slope_for(hull: Hull, distance: i128) -> Int {
  claim every slope: Int {
    (slope <= result) == (immersion(hull) * hull.beam.units * slope <= 2 * million * distance)
  }

  Int((2 * million * distance).floor_div(immersion(hull) * hull.beam.units))
}

// The steepest slope that's allowed, and the limit that sets it. It's negative if she has too
// little freeboard even when she's upright. Less weight helps her deck edge, and more her bilge.
fn steepest_allowed(hull: Hull, least_kg: Int, most_kg: Int, limits: Limits) -> (Int, Breach) {
  claim every slope: Int {
    (slope <= result.0)
      == (slope <= limits.slope()
        and has_freeboard(hull, least_kg, slope, limits.freeboard.units)
        and has_wet_bilge(hull, most_kg, slope))
  }

  claim match result.1 {
    :heel => result.0 == limits.slope()
    :deck_edge => not has_freeboard(hull, least_kg, result.0 + 1, limits.freeboard.units)
    :bilge => not has_wet_bilge(hull, most_kg, result.0 + 1)
    else => false
  }

  deepest = i128(immersion(hull)) * (hull.depth.units - limits.freeboard.units)
  to_deck = slope_for(hull, deepest - i128(least_kg) * cubic_metre)
  to_bilge = slope_for(hull, i128(most_kg) * cubic_metre)
  if to_deck <= min(to_bilge, limits.slope()) { return (to_deck, :deck_edge) }
  if to_bilge < limits.slope() { (to_bilge, :bilge) } else { (limits.slope(), :heel) }
}

// The greatest heeling moment that she resists at `steepest`, or on the way there.
pub fn righting_moment(stiffness: Int, walls: Int, steepest: Int) -> i128 {
  require stiffness >= 0, 0 <= steepest <= million
  claim any slope in 0..=steepest {
    2 * million * million * million * result <= resistance(stiffness, walls, slope)
  }

  claim every slope in 0..=steepest {
    resistance(stiffness, walls, slope) < 2 * million * million * million * (result + 1)
  }

  strongest = strongest_slope(stiffness, walls, steepest)
  from_gm = i128(stiffness) * strongest * 2 * million * million
  from_walls = i128(walls) * strongest * strongest * strongest
  (from_gm + from_walls).floor_div(2 * million * million * million)
}

// She resists more as she heels, unless her tanks have more free surface than her own waterplane.
// Then her resistance has a peak, which may come before `steepest`.
fn strongest_slope(stiffness: Int, walls: Int, steepest: Int) -> Int {
  require stiffness >= 0, 0 <= steepest <= million
  claim 0 <= result <= steepest
  claim every slope in 0..=steepest {
    resistance(stiffness, walls, slope) <= resistance(stiffness, walls, result)
  }

  var low = if walls >= 0 { steepest } else { 0 }, high = steepest
  while low < high {
    // The peak is from `low` to `high`.
    invariant low == 0 or gain_at(stiffness, walls, low) >= 0
    invariant high == steepest or gain_at(stiffness, walls, high + 1) < 0

    middle = (low + high + 1) / 2
    if is_rising_at(stiffness, walls, middle) { low = middle } else { high = middle - 1 }
  }

  prove every slope in 0..=steepest {
    resistance(stiffness, walls, slope) <= resistance(stiffness, walls, low)
  } by {
    if slope < low { rises_up_to(stiffness, walls, slope, low) }
    if slope > low { falls_after(stiffness, walls, low, slope) }
  }

  low
}

fn is_rising_at(stiffness: Int, walls: Int, slope: Int) -> Bool {
  require 0 <= slope <= million
  claim result == (gain_at(stiffness, walls, slope) >= 0)

  i128(stiffness) * 2 * million * million + i128(walls) * (3 * slope * (slope - 1) + 1) >= 0
}

// How much more she resists at `slope` than at the one before it.
spec fn gain_at(stiffness: Int, walls: Int, slope: Int) -> Int {
  resistance(stiffness, walls, slope) - resistance(stiffness, walls, slope - 1)
}

proof fn rises_up_to(stiffness: Int, walls: Int, less: Int, slope: Int) {
  require stiffness >= 0, 0 <= less < slope, gain_at(stiffness, walls, slope) >= 0
  claim resistance(stiffness, walls, less) <= resistance(stiffness, walls, slope)

  spread = slope * slope + slope * less + less * less
  mul_nonnegative(slope - less, 2 * million * million * stiffness + walls * spread)
}

proof fn falls_after(stiffness: Int, walls: Int, slope: Int, more: Int) {
  require stiffness >= 0, 0 <= slope < more, gain_at(stiffness, walls, slope + 1) < 0
  claim resistance(stiffness, walls, more) <= resistance(stiffness, walls, slope)

  spread = slope * slope + slope * more + more * more
  mul_nonnegative(more - slope, -(2 * million * million * stiffness + walls * spread))
}

// She goes past `slope`, and resists as hard there as anywhere on the way. So it isn't a slope that
// she only falls through.
spec fn leans_past(hull: Hull, condition: Condition, slope: Int) -> Bool {
  (stiff, walls) = (condition.stiffness, waterplane_moment(hull) - condition.slosh)
  not is_held_at(hull, condition, slope) and every less in 0..=slope {
    resistance(stiff, walls, less) <= resistance(stiff, walls, slope)
  }
}

// Whether it would be true to tell the trainee that `limit` is what stops her.
pub spec fn is_to_blame(hull: Hull, condition: Condition, limits: Limits, limit: Breach) -> Bool {
  (kg, clearance) = (condition.kg, limits.freeboard.units)
  match limit {
    :stability => condition.stiffness < limits.gm.units * kg
    :heel => leans_past(hull, condition, limits.slope())
    :deck_edge => not has_freeboard(hull, kg, 0, clearance) or any slope in 0..=limits.slope() {
      leans_past(hull, condition, slope) and not has_freeboard(hull, kg, slope + 1, clearance)
    }
    :bilge => any slope in 0..=limits.slope() {
      leans_past(hull, condition, slope) and not has_wet_bilge(hull, kg, slope + 1)
    }
    :lever => every slope in 0..=million { not is_held_at(hull, condition, slope) }
  }
}

// Returns the limit that this loading breaks, if it breaks any.
pub fn breach(hull: Hull, loading: Loading, limits: Limits) -> Breach? {
  require loading.kg > 0
  claim (result is none) == is_within(hull, condition_of(hull, loading), limits)
  claim if result is some(limit) {
    is_to_blame(hull, condition_of(hull, loading), limits, limit)
  }

  (slope, limit) = steepest_allowed(hull, loading.kg, loading.kg, limits)
  if slope < 0 { return :deck_edge }
  stiff = stiffness(hull, loading)
  if stiff < limits.gm.units * loading.kg { return :stability }
  walls = waterplane_moment(hull) - loading.slosh
  if loading.moment_across.abs() <= righting_moment(stiff, walls, slope) { return none }
  if slope > 0 and not is_rising_at(stiff, walls, slope) {
    prove every more in slope..=million {
      resistance(stiff, walls, more) <= resistance(stiff, walls, slope - 1)
    } by {
      falls_after(stiff, walls, slope - 1, more)
    }

    return :lever
  }

  prove every less in 0..slope {
    resistance(stiff, walls, less) <= resistance(stiff, walls, slope)
  } by {
    rises_up_to(stiff, walls, less, slope)
  }

  limit
}

// Whether `condition` could come of taking weight off `heavier` on the way to `lighter`.
pub spec fn is_between(
  hull: Hull,
  lighter: Loading,
  heavier: Loading,
  condition: Condition,
) -> Bool {
  (from, to) = (lighter.moment_across, heavier.moment_across)
  lighter.kg <= condition.kg <= heavier.kg
    and condition.slosh == lighter.slosh
    and condition.stiffness
      <= metacentre_moment(hull, heavier.kg) - lighter.moment_up - lighter.slosh
    and min(from, to) <= condition.heeling <= max(from, to)
}

// Gives her the best of two loadings in every way. If she breaks a limit even then, so does every
// loading between them.
pub fn all_breach_between(hull: Hull, lighter: Loading, heavier: Loading, limits: Limits) -> Bool {
  require lighter.kg > 0
  claim every condition: Condition {
    if result and is_between(hull, lighter, heavier, condition) {
      not is_within(hull, condition, limits)
    }
  }

  (slope, _) = steepest_allowed(hull, lighter.kg, heavier.kg, limits)
  if slope < 0 { return true }
  stiff = stiffness(hull, Loading { ..lighter, kg: heavier.kg })
  if stiff < limits.gm.units * lighter.kg { return true }
  (from, to) = (lighter.moment_across, heavier.moment_across)
  least_heeling = 0.clamp(min(from, to), max(from, to)).abs()
  least_heeling > righting_moment(stiff, waterplane_moment(hull) - lighter.slosh, slope)
}

pub proof fn weight_raises_the_moment(hull: Hull, kg: Int, more: Int) {
  require 0 <= kg <= more
  claim metacentre_moment(hull, kg) <= metacentre_moment(hull, more)
}

// At the same weight, more stiffness and a smaller heeling moment are never worse.
pub proof fn is_within_if_easier(hull: Hull, limits: Limits, hard: Condition, easy: Condition) {
  require is_within(hull, hard, limits), easy.kg == hard.kg, easy.slosh == hard.slosh
  require easy.stiffness >= hard.stiffness
  require max(easy.heeling, -easy.heeling) <= max(hard.heeling, -hard.heeling)
  claim is_within(hull, easy, limits)
}

// She's stable, and comes to rest with her deck edge at least a centimetre above the sea.
pub spec fn keeps_deck_dry(hull: Hull, condition: Condition) -> Bool {
  condition.stiffness > 0 and any slope in 0..=million {
    is_held_at(hull, condition, slope)
      and has_freeboard(hull, condition.kg, slope, 1)
      and has_wet_bilge(hull, condition.kg, slope)
  }
}

pub fn is_deck_dry(hull: Hull, loading: Loading) -> Bool {
  claim result == keeps_deck_dry(hull, condition_of(hull, loading))

  sunk = i128(loading.kg) * cubic_metre
  to_deck = slope_for(hull, i128(immersion(hull)) * (hull.depth.units - 1) - sunk)
  slope = min(min(to_deck, slope_for(hull, sunk)), million)
  (stiff, walls) = (stiffness(hull, loading), waterplane_moment(hull) - loading.slosh)
  slope >= 0 and stiff > 0 and loading.moment_across.abs() <= righting_moment(stiff, walls, slope)
}

// At the same weight, more stiffness, less free surface and a smaller heeling moment keep it dry.
pub proof fn is_dry_if_easier(hull: Hull, hard: Condition, easy: Condition) {
  require keeps_deck_dry(hull, hard), easy.kg == hard.kg, easy.slosh <= hard.slosh
  require easy.stiffness >= hard.stiffness
  require max(easy.heeling, -easy.heeling) <= max(hard.heeling, -hard.heeling)
  claim keeps_deck_dry(hull, easy)
}

// She's within the limits, but for a millionth of slope, which is at most 0.015 mm at her side.
// Between two loadings that are right on a limit, a whole number of millionths may not fit.
pub spec fn is_all_but_within(hull: Hull, condition: Condition, limits: Limits) -> Bool {
  condition.stiffness >= limits.gm.units * condition.kg and any slope in 0..=limits.slope() {
    is_held_at(hull, condition, slope)
      and has_freeboard(hull, condition.kg, slope - 1, limits.freeboard.units)
      and has_wet_bilge(hull, condition.kg, slope - 1)
  }
}

pub proof fn any_limits_keep_the_deck_dry(hull: Hull, condition: Condition, limits: Limits) {
  require is_within(hull, condition, limits), condition.kg > 0
  claim keeps_deck_dry(hull, condition)
}
