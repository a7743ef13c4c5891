// Shows that a lift which is safe before and after the boat takes its weight is safe while it does,
// so the solver needn't look at those moments. Only proofs use this file.
//
// For each moment, it finds a slope that holds her and keeps to the limits. That's done one way if
// she leans to starboard, and another if she leans to port.
import ./clearance { has_room, hook_clears_her_side, tip_clears_the_sea }
import ./loading { Job, total_kg, total_moment_up, total_slosh }
import ./ship { Hull, cubic_metre, sea_density }
import ./stability { Condition, Limits, has_freeboard, has_wet_bilge, is_all_but_within }
import ./stability { is_held_at, is_within, metacentre_moment, million, resistance }
import ./stability { rests_safely_by, waterplane_moment }
import ./swing { handing_over, hanging, landed }

pub proof fn the_ends_are_enough(job: Job, limits: Limits, kg: Int, taken: Int) {
  require 0 <= taken <= kg <= job.lot().kg, job.can_reach(), not job.is_outboard()
  require is_within(job.ship.hull, hanging(job, kg, job.lot().offset.units), limits)
  require is_within(job.ship.hull, hanging(job, kg, job.ship.tip_offset()), limits)
  require is_within(job.ship.hull, landed(job, kg), limits)
  require tip_clears_the_sea(job.ship, hanging(job, kg, job.ship.tip_offset()))
  require hook_clears_her_side(job.ship, landed(job, kg))
  claim is_all_but_within(job.ship.hull, handing_over(job, kg, taken), limits)
  claim has_room(job.ship, handing_over(job, kg, taken))

  (ship, hull, now) = (job.ship, job.ship.hull, handing_over(job, kg, taken))
  prove handing_over(job, kg, 0) == hanging(job, kg, ship.tip_offset())
  she_stiffens(job, kg, taken, hull.depth.units)
  prove now.stiffness >= limits.gm.units * now.kg
  clearance.tip_clears_if_easier(ship, handing_over(job, kg, 0), now)
  if taken == kg {
    prove now == landed(job, kg)
  } else if now.heeling >= 0 {
    prove every slope in 0..=limits.slope() {
      if rests_safely_by(hull, handing_over(job, kg, 0), limits, slope) {
        is_all_but_within(hull, now, limits)
      }
    } by {
      rests_to_starboard(job, limits, kg, taken, slope)
    }
  } else {
    prove landed(job, kg).heeling < 0
    prove any last in 0..=limits.slope() { lands_clear_by(job, limits, kg, last) }
    prove every first in 0..=limits.slope() {
      every last in 0..=limits.slope() {
        if rests_safely_by(hull, hanging(job, kg, job.lot().offset.units), limits, first)
            and lands_clear_by(job, limits, kg, last) {
          is_all_but_within(hull, now, limits) and hook_clears_her_side(ship, now)
        }
      }
    } by {
      rests_to_port(job, limits, kg, taken, first, last)
    }
  }
}

spec fn lands_clear_by(job: Job, limits: Limits, kg: Int, slope: Int) -> Bool {
  rests_safely_by(job.ship.hull, landed(job, kg), limits, slope)
    and slope * job.ship.tip_height() <= million * job.ship.crane.reach.units
}

// The kilograms that sink her by a centimetre, in millionths.
spec fn sinkage(hull: Hull) -> Int { sea_density * hull.length.units * hull.beam.units }

// The millionths of slope that raise or lower her side by no more than `kg` changes her draught.
spec fn slope_worth(hull: Hull, kg: Int) -> Int {
  2 * million * cubic_metre * kg / (sinkage(hull) * hull.beam.units)
}

// Each kilogram adds her draught to her weight × KM, and that draught is at most `top`.
proof fn weight_adds_the_draught(hull: Hull, light: Int, heavy: Int, top: Int) {
  require 0 <= light <= heavy, heavy * cubic_metre <= sinkage(hull) * top

  spec gain = metacentre_moment(hull, heavy) - metacentre_moment(hull, light)
  claim 0 <= gain <= (heavy - light) * top
  claim (heavy - light) * light * cubic_metre < (gain + 1) * sinkage(hull)

  mul_monotonic((heavy + light) * cubic_metre, 2 * sinkage(hull) * top, heavy - light)
}

// As the boat takes the weight from the tip, she only gets stiffer.
proof fn she_stiffens(job: Job, kg: Int, taken: Int, top: Int) {
  require 0 <= taken <= kg <= job.lot().kg
  require total_kg(job.ship) * cubic_metre <= sinkage(job.ship.hull) * top
  claim handing_over(job, kg, taken).stiffness
    >= handing_over(job, kg, 0).stiffness + taken * (job.ship.tip_height() - top)

  weight_adds_the_draught(job.ship.hull, total_kg(job.ship) - taken, total_kg(job.ship), top)
}

// Leaning `less` than a slope at which her bilge is out costs her little.
proof fn easing_costs_little(hull: Hull, now: Condition, slope: Int, less: Int, taken: Int) {
  require 0 <= less <= slope <= million, now.kg >= 0, now.slosh >= 0, taken >= 0
  require now.stiffness <= metacentre_moment(hull, now.kg), not has_wet_bilge(hull, now.kg, slope)
  require sinkage(hull) * hull.beam.units * less <= 2 * million * cubic_metre * taken

  spec walls = waterplane_moment(hull) - now.slosh
  claim 3
      * (resistance(now.stiffness, walls, slope) - resistance(now.stiffness, walls, slope - less))
    <= million * taken * hull.beam.units * (million * million + 3 * slope * slope)

  (beam, sinks) = (hull.beam.units, sinkage(hull))
  spread = slope * slope + slope * (slope - less) + (slope - less) * (slope - less)
  rate = 2 * million * million * now.stiffness + walls * spread
  most = beam * (million * million + 3 * slope * slope)
  a_shallow_hull_is_tender(hull, now.kg, slope)
  mul_monotonic(12 * million * waterplane_moment(hull), sinks * beam * beam, slope * slope)
  mul_monotonic(6 * million * rate, sinks * beam * most, less)
  mul_monotonic(sinks * beam * less, 2 * million * cubic_metre * taken, most)
}

// If her bilge is out at `slope`, her draught is small, and so KM is little more than BM.
proof fn a_shallow_hull_is_tender(hull: Hull, kg: Int, slope: Int) {
  require kg >= 0, not has_wet_bilge(hull, kg, slope)

  spec (beam, sinks) = (hull.beam.units, sinkage(hull))
  claim 24 * million * million * million * metacentre_moment(hull, kg)
    <= sinks * beam * beam * (2 * million * million + 3 * slope * slope)

  (draught, rise) = (2 * million * cubic_metre * kg, sinks * beam * slope)
  mul_monotonic(draught, rise, rise)
  buoyancy = kg * kg * cubic_metre / (2 * sinks)
  prove 8 * million * million * million * buoyancy <= sinks * beam * beam * slope * slope
}

// To starboard, the slope that held her at full reach still does. If that would now lift her bilge,
// a little less does.
proof fn rests_to_starboard(job: Job, limits: Limits, kg: Int, taken: Int, slope: Int) {
  require 0 <= taken <= kg <= job.lot().kg, 0 <= slope <= limits.slope()
  require rests_safely_by(job.ship.hull, handing_over(job, kg, 0), limits, slope)
  require handing_over(job, kg, taken).heeling >= 0
  require handing_over(job, kg, taken).stiffness >= limits.gm.units * (total_kg(job.ship) - taken)
  claim is_all_but_within(job.ship.hull, handing_over(job, kg, taken), limits)

  (hull, now) = (job.ship.hull, handing_over(job, kg, taken))
  sunk = hull.beam.units * slope / (2 * million)
  mul_monotonic(2 * million * sunk, hull.beam.units * slope, sinkage(hull))
  she_stiffens(job, kg, taken, hull.depth.units - sunk)
  if has_wet_bilge(hull, now.kg, slope) {
    rests_by(hull, now, limits, slope)
  } else {
    less = min(slope_worth(hull, taken), slope)

    // Nothing aboard is below her keel.
    prove total_moment_up(job.ship) >= job.lot().kg * job.lot().height.units
    easing_costs_little(hull, now, slope, less, taken)

    // What the boat has taken makes up for that, both by stiffening her and by heeling her less.
    before = handing_over(job, kg, 0)
    mul_monotonic(sunk + 1, job.ship.tip_height() - hull.depth.units + sunk, taken)
    mul_monotonic(before.stiffness + taken * (sunk + 1), now.stiffness, slope)
    mul_monotonic(hull.beam.units * slope, 2 * million * (sunk + 1), taken * slope)
    mul_monotonic(hull.beam.units, 2 * job.ship.tip_offset(), taken)
    prove is_held_at(hull, now, slope - less)
    rests_by(hull, now, limits, slope - less)
  }
}

// How much less she's held at to port with `hung` of `kg` still on the hook than once it's landed.
// It's that share of the way back to her slope at pick-up, but no more than the weight is worth.
spec fn port_easing(hull: Hull, kg: Int, hung: Int, first: Int, last: Int) -> Int {
  min(hung * max(last - first, 0) / kg, slope_worth(hull, hung))
}

// She has her freeboard at that slope, as she did at the `first` and the `last`.
proof fn easing_keeps_the_freeboard(
  hull: Hull,
  light: Int,
  kg: Int,
  hung: Int,
  first: Int,
  last: Int,
  least: Int,
) {
  require 0 <= hung <= kg, kg > 0
  require has_freeboard(hull, light + kg, first, least), has_freeboard(hull, light, last, least)
  claim has_freeboard(
    hull,
    light + hung,
    last - port_easing(hull, kg, hung, first, last) - 1,
    least,
  )

  (span, step) = (max(last - first, 0), sinkage(hull) * hull.beam.units)
  share = hung * span / kg
  a_share_of_one_bound(step, span, 2 * million * cubic_metre, kg, hung, share + 1)
  mul_monotonic(last - span, first, step)
}

// Easing by a `share` of the `span` gains what the hanging weight has cost since the last slope, or
// else what's left of the span costs no more than the boat has gained her since the first.
proof fn a_share_of_one_bound(step: Int, span: Int, unit: Int, kg: Int, hung: Int, share: Int) {
  require step > 0, 0 <= hung <= kg, kg > 0, kg * share >= hung * span
  claim step * share >= unit * hung or step * (span - share) <= unit * (kg - hung)

  mul_monotonic(hung * span, kg * share, step)
  if step * span >= unit * kg {
    mul_monotonic(unit * kg, step * span, hung)
  } else {
    mul_monotonic(step * span, unit * kg, kg - hung)
  }
}

// What her resistance sags below a straight line between two slopes is made up by the `gain` that
// the hanging weight brings to her KM, or failing that by the crane's reach of at least a metre.
proof fn the_sag_is_covered(
  hull: Hull,
  walls: Int,
  light: Int,
  hung: Int,
  gain: Int,
  first: Int,
  last: Int,
  less: Int,
) {
  require walls <= waterplane_moment(hull), hung >= 0, gain >= 0, first >= 0
  require 0 < less <= last - first,
    less <= slope_worth(hull, hung),
    has_wet_bilge(hull, light, last)
  require hung * light * cubic_metre < (gain + 1) * sinkage(hull)

  spec (span, more) = (last - first, last - first - less)
  claim walls * more * less * span * (2 * last - less + first)
    <= 2 * million * million * (more * last * gain + million * less * hung * 100)

  (beam, sinks, plane) = (hull.beam.units, sinkage(hull), waterplane_moment(hull))
  mul_monotonic(less, slope_worth(hull, hung), sinks * beam)
  mul_monotonic(sinks * beam * less, 2 * million * million * hung, sinks * beam * last)
  mul_monotonic(sinks * beam * last, 2 * million * million * light, hung)
  prove sinks * beam * beam * less * last < 4 * million * million * million * (gain + 1)
  mul_monotonic(12 * million * plane, sinks * beam * beam, less * last)
  mul_nonnegative(more * less * span, 2 * last - less + first)
  mul_monotonic(walls, plane, more * less * span * (2 * last - less + first))
  mul_monotonic(2 * last - less + first, 3 * last, plane * more * less * span)
  mul_monotonic(span, last, 3 * plane * less * last * more)
  mul_monotonic(3 * plane * less * last, million * million * (gain + 1), more * last)
  if gain == 0 {
    mul_monotonic(1, hung, light)
    mul_monotonic(400, beam, sinks * last)
    prove last <= 5000
  } else {
    mul_monotonic(1, gain, more * last)
  }
}

// To port, her resistance is nearly straight between her slope at pick-up and that after landing.
// The hook is clear, so the weight on it holds her back by more than its height costs her.
proof fn rests_to_port(job: Job, limits: Limits, kg: Int, taken: Int, first: Int, last: Int) {
  require 0 <= taken < kg <= job.lot().kg, job.can_reach(), not job.is_outboard()
  require 0 <= first, 0 <= last <= limits.slope()
  require rests_safely_by(job.ship.hull, hanging(job, kg, job.lot().offset.units), limits, first)
  require lands_clear_by(job, limits, kg, last)
  require handing_over(job, kg, taken).heeling < 0
  require handing_over(job, kg, taken).stiffness >= limits.gm.units * (total_kg(job.ship) - taken)
  claim is_all_but_within(job.ship.hull, handing_over(job, kg, taken), limits)
  claim hook_clears_her_side(job.ship, handing_over(job, kg, taken))

  (hull, now, hung) = (job.ship.hull, handing_over(job, kg, taken), kg - taken)
  (light, reach) = (total_kg(job.ship) - kg, job.ship.crane.reach.units)
  (walls, moment) = (waterplane_moment(hull) - now.slosh, -landed(job, kg).heeling)
  gain = metacentre_moment(hull, now.kg) - metacentre_moment(hull, light)
  she_stiffens(job, kg, taken, hull.depth.units)
  weight_adds_the_draught(hull, light, now.kg, hull.depth.units)

  mul_monotonic(last * job.ship.tip_height(), million * reach, hung)
  prove resistance(now.stiffness, walls, last)
    >= 2 * million * million * (million * (moment - hung * reach) + last * gain)
  prove is_held_at(hull, now, last)

  less = port_easing(hull, kg, hung, first, last)
  easing_keeps_the_freeboard(hull, light, kg, hung, first, last, limits.freeboard.units)
  if less > 0 {
    half = job.ship.tip_offset() - reach
    prove less * kg <= hung * (last - first)
    prove less <= last - first
    mul_monotonic(job.lot().offset.units, half, kg)
    mul_monotonic(handing_over(job, kg, 0).stiffness, now.stiffness, first)
    prove resistance(now.stiffness, walls, first)
      >= 2 * million * million * million * (moment - kg * half)
    the_sag_is_covered(hull, walls, light, hung, gain, first, last, less)
    between_two_slopes(now.stiffness, walls, first, last, less, moment, kg, hung, half, reach, gain)
  }

  rests_by(hull, now, limits, last - less)
}

// She holds enough at two slopes, so she does between them. The lot was stowed no further out than
// `half` her beam, which is where a lot outside her starboard side would break the proof.
proof fn between_two_slopes(
  stiffness: Int,
  walls: Int,
  first: Int,
  last: Int,
  less: Int,
  moment: Int,
  kg: Int,
  hung: Int,
  half: Int,
  reach: Int,
  gain: Int,
) {
  require 0 < less <= last - first, less * kg <= hung * (last - first), hung >= 0
  require half >= 0, reach >= 100
  require resistance(stiffness, walls, last)
    >= 2 * million * million * (million * (moment - hung * reach) + last * gain)
  require resistance(stiffness, walls, first)
    >= 2 * million * million * million * (moment - kg * half)
  require walls * (last - first - less) * less * (last - first) * (2 * last - less + first)
    <= 2 * million * million * ((last - first - less) * last * gain + million * less * hung * 100)
  claim resistance(stiffness, walls, last - less)
    >= 2 * million * million * million * (moment - hung * (half + reach))

  (span, more) = (last - first, last - first - less)
  mul_monotonic(
    2 * million * million * (million * (moment - hung * reach) + last * gain),
    resistance(stiffness, walls, last),
    more,
  )
  mul_monotonic(
    2 * million * million * million * (moment - kg * half),
    resistance(stiffness, walls, first),
    less,
  )
  mul_monotonic(100, reach, less * hung)
  prove span * resistance(stiffness, walls, last - less)
    >= span * 2 * million * million * million * (moment - hung * (half + reach))
}

// This hands the prover the slope that was found.
proof fn rests_by(hull: Hull, condition: Condition, limits: Limits, slope: Int) {
  require condition.stiffness >= limits.gm.units * condition.kg, 0 <= slope <= limits.slope()
  require is_held_at(hull, condition, slope)
  require has_freeboard(hull, condition.kg, slope - 1, limits.freeboard.units)
  require has_wet_bilge(hull, condition.kg, slope - 1)
  claim is_all_but_within(hull, condition, limits)
}
