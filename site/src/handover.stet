// Shows that a lift which is safe before and after the boat takes its weight is safe while it does,
// so the solver needn't look at those moments. Only proofs use this file.
//
// A slope *holds* her if her `resistance` there is at least her heeling moment, so that she rests
// there or sooner. The solver has found a slope that holds her within the limits at pick-up, at
// full reach and once landed. For each moment of the handover, the proof makes another from those.
//
// 1. She only gets stiffer as the boat takes the weight, so she keeps her GM. (`she_stiffens`)
// 2. If she leans to starboard, the slope from full reach will do, or else a little less.
//    (`rests_to_starboard`)
// 3. If she leans to port, one between the slopes from pick-up and landing will. (`rests_to_port`)
//
// Lengths are in centimetres, and slopes in millionths. The prover needs help to multiply an
// inequality by a variable, and `mul_monotonic(a, b, c)` turns a ≤ b into a × c ≤ b × c.
import ./clearance { has_room, hook_clears_her_side, tip_clears_the_sea }
import ./loading { Job, total_kg, total_moment_up }
import ./ship { Hull, Ship, cubic_metre, sea_density }
import ./stability { Condition, Limits, has_freeboard, has_wet_bilge, is_all_but_within }
import ./stability { is_held_at, is_within, metacentre_moment, million, resistance }
import ./stability { rests_safely_by, waterplane_moment }
import ./swing { handing_over, hanging, landed }

pub proof fn the_ends_are_enough(job: Job, limits: Limits, kg: Int, taken: Int) {
  require 0 <= taken <= kg <= job.lot().kg, job.can_reach(), not job.is_outboard()
  require is_within(job.ship.hull, hanging(job, kg, job.lot().offset.units), limits)
  require is_within(job.ship.hull, hanging(job, kg, job.ship.tip_offset()), limits)
  require is_within(job.ship.hull, landed(job, kg), limits)
  require tip_clears_the_sea(job.ship, hanging(job, kg, job.ship.tip_offset()))
  require hook_clears_her_side(job.ship, landed(job, kg))
  claim is_all_but_within(job.ship.hull, handing_over(job, kg, taken), limits)
  claim has_room(job.ship, handing_over(job, kg, taken))

  (ship, hull, now) = (job.ship, job.ship.hull, handing_over(job, kg, taken))
  prove handing_over(job, kg, 0) == hanging(job, kg, ship.tip_offset())
  she_stiffens(job, kg, taken, hull.depth.units)
  prove now.stiffness >= limits.gm.units * now.kg
  clearance.tip_clears_if_easier(ship, handing_over(job, kg, 0), now)
  if taken == kg {
    prove now == landed(job, kg)
  } else if now.heeling >= 0 {
    prove every slope in 0..=limits.slope() {
      if rests_safely_by(hull, handing_over(job, kg, 0), limits, slope) {
        is_all_but_within(hull, now, limits)
      }
    } by {
      rests_to_starboard(job, limits, kg, taken, slope)
    }
  } else {
    // Landing the rest only takes her further to port, so one slope holds her and clears her side.
    prove landed(job, kg).heeling < 0
    prove any slope in 0..=limits.slope() { lands_clear_by(job, limits, kg, slope) }
    prove every pick_up_slope in 0..=limits.slope() {
      every landed_slope in 0..=limits.slope() {
        if picks_up_by(job, limits, kg, pick_up_slope)
            and lands_clear_by(job, limits, kg, landed_slope) {
          is_all_but_within(hull, now, limits) and hook_clears_her_side(ship, now)
        }
      }
    } by {
      rests_to_port(job, limits, kg, taken, pick_up_slope, landed_slope)
    }
  }
}

// `slope` holds her within the limits as the load leaves its stow.
spec fn picks_up_by(job: Job, limits: Limits, kg: Int, slope: Int) -> Bool {
  rests_safely_by(job.ship.hull, hanging(job, kg, job.lot().offset.units), limits, slope)
}

// `slope` holds her within the limits once the load is landed, and the hook clears her side there.
spec fn lands_clear_by(job: Job, limits: Limits, kg: Int, slope: Int) -> Bool {
  rests_safely_by(job.ship.hull, landed(job, kg), limits, slope)
    and slope * job.ship.tip_height() <= million * job.ship.crane.reach.units
}

// The resistance that it takes to hold this heeling moment.
spec fn to_hold(heeling: Int) -> Int { 2 * million * million * million * heeling }

// The kilograms that sink her by a centimetre, in millionths.
spec fn sinkage(hull: Hull) -> Int { sea_density * hull.length.units * hull.beam.units }

// The millionths of slope that raise or lower her side by no more than `kg` changes her draught.
spec fn slope_worth(hull: Hull, kg: Int) -> Int {
  2 * million * cubic_metre * kg / (sinkage(hull) * hull.beam.units)
}

// This hands the prover the slope that was found.
proof fn rests_by(hull: Hull, condition: Condition, limits: Limits, slope: Int) {
  require condition.stiffness >= limits.gm.units * condition.kg, 0 <= slope <= limits.slope()
  require is_held_at(hull, condition, slope)
  require has_freeboard(hull, condition.kg, slope - 1, limits.freeboard.units)
  require has_wet_bilge(hull, condition.kg, slope - 1)
  claim is_all_but_within(hull, condition, limits)
}

// Each kilogram that the boat takes comes off the tip, and costs her weight × KM only her draught,
// which is at most `deepest`. So she's stiffer by the difference.
proof fn she_stiffens(job: Job, kg: Int, taken: Int, deepest: Int) {
  require 0 <= taken <= kg <= job.lot().kg
  require total_kg(job.ship) * cubic_metre <= sinkage(job.ship.hull) * deepest
  claim handing_over(job, kg, taken).stiffness
    >= handing_over(job, kg, 0).stiffness + taken * (job.ship.tip_height() - deepest)

  weight_adds_the_draught(job.ship.hull, total_kg(job.ship) - taken, total_kg(job.ship), deepest)
}

// Each kilogram adds her draught to her weight × KM. That's at most `deepest`, and at least her
// draught at `light_kg`, but for the 1 that rounding may lose.
proof fn weight_adds_the_draught(hull: Hull, light_kg: Int, heavy_kg: Int, deepest: Int) {
  require 0 <= light_kg <= heavy_kg, heavy_kg * cubic_metre <= sinkage(hull) * deepest

  spec added = heavy_kg - light_kg
  spec km_gain = metacentre_moment(hull, heavy_kg) - metacentre_moment(hull, light_kg)
  claim 0 <= km_gain <= added * deepest
  claim added * light_kg * cubic_metre < (km_gain + 1) * sinkage(hull)

  // The gain is a difference of squares, so it's what's added times the mean of the two draughts.
  mul_monotonic((heavy_kg + light_kg) * cubic_metre, 2 * sinkage(hull) * deepest, added)
}

// To starboard, the `slope` that held her at full reach still does. But she rises as she's
// lightened, so it may now lift her bilge. Then it's eased by as much as she has risen.
proof fn rests_to_starboard(job: Job, limits: Limits, kg: Int, taken: Int, slope: Int) {
  require 0 <= taken <= kg <= job.lot().kg, 0 <= slope <= limits.slope()
  require rests_safely_by(job.ship.hull, handing_over(job, kg, 0), limits, slope)
  require handing_over(job, kg, taken).heeling >= 0
  require handing_over(job, kg, taken).stiffness >= limits.gm.units * (total_kg(job.ship) - taken)
  claim is_all_but_within(job.ship.hull, handing_over(job, kg, taken), limits)

  (hull, beam) = (job.ship.hull, job.ship.hull.beam.units)
  (before, now) = (handing_over(job, kg, 0), handing_over(job, kg, taken))

  // Her side dips this far at that slope and stays dry, so her draught is that short of her depth.
  dip = beam * slope / (2 * million)
  mul_monotonic(2 * million * dip, beam * slope, sinkage(hull))
  she_stiffens(job, kg, taken, hull.depth.units - dip)
  if has_wet_bilge(hull, now.kg, slope) {
    rests_by(hull, now, limits, slope)
  } else {
    easing = min(slope_worth(hull, taken), slope)

    // Nothing aboard is below her keel, so her GM is at most her KM.
    prove total_moment_up(job.ship) >= job.lot().kg * job.lot().height.units
    easing_costs_little(hull, now, slope, easing, taken)

    // The tip is above her deck, so each kilogram that's taken stiffens her by more than the dip.
    mul_monotonic(dip + 1, job.ship.tip_height() - hull.depth.units + dip, taken)
    mul_monotonic(before.stiffness + taken * (dip + 1), now.stiffness, slope)

    // That pays for the part of the cost that grows with the slope.
    mul_monotonic(beam * slope, 2 * million * (dip + 1), taken * slope)

    // The tip is past her side, so each also heels her less by half her beam, which pays the rest.
    mul_monotonic(beam, 2 * job.ship.tip_offset(), taken)
    prove is_held_at(hull, now, slope - easing)
    rests_by(hull, now, limits, slope - easing)
  }
}

// If her bilge is out at `slope`, easing that by what `taken` is worth loses her little resistance.
proof fn easing_costs_little(hull: Hull, now: Condition, slope: Int, easing: Int, taken: Int) {
  require 0 <= easing <= slope <= million, now.kg >= 0, now.slosh >= 0, taken >= 0
  require now.stiffness <= metacentre_moment(hull, now.kg), not has_wet_bilge(hull, now.kg, slope)
  require sinkage(hull) * hull.beam.units * easing <= 2 * million * cubic_metre * taken

  spec (walls, eased) = (waterplane_moment(hull) - now.slosh, slope - easing)
  spec cost = resistance(now.stiffness, walls, slope) - resistance(now.stiffness, walls, eased)
  spec bound = hull.beam.units * (million * million + 3 * slope * slope)
  claim 3 * cost <= million * taken * bound

  // The cost is this rate times the easing.
  (beam, sinks) = (hull.beam.units, sinkage(hull))
  squares = slope * slope + slope * eased + eased * eased
  rate = 2 * million * million * now.stiffness + walls * squares

  // Her stiffness is at most her weight × KM, and her walls at most her weight × BM.
  a_shallow_hull_is_tender(hull, now.kg, slope)
  mul_monotonic(12 * million * waterplane_moment(hull), sinks * beam * beam, slope * slope)

  // Multiply by the easing, and then put the weight that it's worth in its place.
  mul_monotonic(6 * million * rate, sinks * beam * bound, easing)
  mul_monotonic(sinks * beam * easing, 2 * million * cubic_metre * taken, bound)
}

// If her bilge is out at `slope`, her draught is small, and so KM is little more than BM. That is,
// KM ≤ BM × (1 + 3 t² ÷ 2), where her weight × BM is sinkage × beam² ÷ (12 × a million).
proof fn a_shallow_hull_is_tender(hull: Hull, kg: Int, slope: Int) {
  require kg >= 0, not has_wet_bilge(hull, kg, slope)

  spec (beam, sinks) = (hull.beam.units, sinkage(hull))
  claim 24 * million * million * million * metacentre_moment(hull, kg)
    <= sinks * beam * beam * (2 * million * million + 3 * slope * slope)

  // Her weight × KB goes by the square of her draught, which is less than the rise of her bilge.
  (draught, rise) = (2 * million * cubic_metre * kg, sinks * beam * slope)
  mul_monotonic(draught, rise, rise)
  buoyancy = kg * kg * cubic_metre / (2 * sinks)
  prove 8 * million * million * million * buoyancy <= sinks * beam * beam * slope * slope
}

// The figures for a moment at which she leans to port.
spec data PortLean {
  hull: Hull,

  // The tip is `half_beam` + `reach` from the centreline.
  half_beam: Int,
  reach: Int,

  // The whole load, and the part of it that's still on the hook.
  load_kg: Int,
  hung_kg: Int,

  // What she'll weigh once it's landed, and her heeling moment to port then.
  landed_kg: Int,
  landed_heeling: Int,

  // What she resists with now, and how much of her weight × KM is due to the part on the hook.
  stiffness: Int,
  walls: Int,
  km_gain: Int,

  // The slopes that hold her at pick-up and once landed. The one for now is `easing` short of that.
  pick_up_slope: Int,
  landed_slope: Int,
  easing: Int,
}

spec fn PortLean.slope(self) -> Int { @landed_slope - @easing }
spec fn PortLean.span(self) -> Int { @landed_slope - @pick_up_slope }
spec fn PortLean.past_pick_up(self) -> Int { @slope() - @pick_up_slope }
spec fn PortLean.resistance_at(self, slope: Int) -> Int { resistance(@stiffness, @walls, slope) }

// What `km_gain` adds to her resistance at the landed slope.
spec fn PortLean.km_credit(self) -> Int { 2 * million * million * @landed_slope * @km_gain }

// She resists as she will once it's landed, less the part on the hook at a lever of the reach.
spec fn PortLean.resists_at_landed_slope(self) -> Bool {
  @resistance_at(@landed_slope) >= to_hold(@landed_heeling - @hung_kg * @reach) + @km_credit()
}

// She's no less stiff than at pick-up, when the load was no further out than her starboard side.
// This is what a lot that's stowed outside that side would make false.
spec fn PortLean.resists_at_pick_up_slope(self) -> Bool {
  @resistance_at(@pick_up_slope) >= to_hold(@landed_heeling - @load_kg * @half_beam)
}

// Her resistance is a cubic, which sags below a straight line between those two slopes. This is how
// far it's below at the slope for now, times the span.
spec fn PortLean.sag(self) -> Int {
  @walls * @past_pick_up() * @easing * @span() * (@pick_up_slope + @slope() + @landed_slope)
}

// What that straight line has to spare there, times the span too.
spec fn PortLean.spare(self) -> Int {
  @past_pick_up() * @km_credit() + to_hold(@easing * @hung_kg * @reach)
}

// To port, the landed slope still holds her. But she's deeper by what's on the hook, so it may cost
// her freeboard. So it's eased toward the pick-up slope, which had freeboard with all of the load.
proof fn rests_to_port(
  job: Job,
  limits: Limits,
  kg: Int,
  taken: Int,
  pick_up_slope: Int,
  landed_slope: Int,
) {
  require 0 <= taken < kg <= job.lot().kg, job.can_reach(), not job.is_outboard()
  require 0 <= pick_up_slope, 0 <= landed_slope <= limits.slope()
  require picks_up_by(job, limits, kg, pick_up_slope), lands_clear_by(job, limits, kg, landed_slope)
  require handing_over(job, kg, taken).heeling < 0
  require handing_over(job, kg, taken).stiffness >= limits.gm.units * (total_kg(job.ship) - taken)
  claim is_all_but_within(job.ship.hull, handing_over(job, kg, taken), limits)
  claim hook_clears_her_side(job.ship, handing_over(job, kg, taken))

  (ship, hull) = (job.ship, job.ship.hull)
  (now, after) = (handing_over(job, kg, taken), landed(job, kg))
  lean = PortLean {
    hull,
    half_beam: ship.tip_offset() - ship.crane.reach.units,
    reach: ship.crane.reach.units,
    load_kg: kg,
    hung_kg: kg - taken,
    landed_kg: after.kg,
    landed_heeling: -after.heeling,
    stiffness: now.stiffness,
    walls: waterplane_moment(hull) - now.slosh,
    km_gain: metacentre_moment(hull, now.kg) - metacentre_moment(hull, after.kg),
    pick_up_slope,
    landed_slope,
    easing: port_easing(hull, kg, kg - taken, landed_slope - pick_up_slope),
  }

  she_stiffens(job, kg, taken, hull.depth.units)
  weight_adds_the_draught(hull, after.kg, now.kg, hull.depth.units)

  // The landed slope holds her, so the hook clears her side now as it does then.
  the_hook_costs_only_its_reach(lean, after.stiffness, ship.tip_height())
  prove is_held_at(hull, now, landed_slope) by {
    mul_nonnegative(landed_slope, lean.km_gain)
    mul_nonnegative(lean.hung_kg, lean.half_beam)
  }

  // The eased slope gives her the freeboard, and holds her too.
  easing_keeps_the_freeboard(lean, limits.freeboard.units)
  if lean.easing > 0 {
    prove lean.resists_at_pick_up_slope() by {
      mul_monotonic(job.lot().offset.units, lean.half_beam, kg)
      mul_monotonic(handing_over(job, kg, 0).stiffness, now.stiffness, pick_up_slope)
    }

    // If a limit on what can be entered is lowered too far, it's this lemma that fails.
    the_beam_and_reach_suffice(ship)
    the_sag_is_covered(lean)
    between_two_slopes(lean)
  }

  // She's deeper and leans less than once landed, so her bilge stays wet.
  prove has_wet_bilge(hull, now.kg, lean.slope() - 1) by {
    mul_monotonic(lean.slope() - 1, landed_slope, sinkage(hull) * hull.beam.units)
  }

  // So the eased slope is the one that was wanted.
  rests_by(hull, now, limits, lean.slope())
}

// She's eased by the share of the `span` that the part on the hook is of the load, but by no more
// than that weight is worth. Either is enough for her freeboard, and she may not hold with more.
spec fn port_easing(hull: Hull, load_kg: Int, hung_kg: Int, span: Int) -> Int {
  min(hung_kg * max(span, 0) / load_kg, slope_worth(hull, hung_kg))
}

// The part on the hook makes her less stiff by the tip's height. But the hook clears her side at
// the landed slope, which is to say that the tip's height × that slope is at most the reach.
proof fn the_hook_costs_only_its_reach(lean: PortLean, landed_stiffness: Int, tip_height: Int) {
  require lean.stiffness == landed_stiffness + lean.km_gain - lean.hung_kg * tip_height
  require resistance(landed_stiffness, lean.walls, lean.landed_slope)
    >= to_hold(lean.landed_heeling)
  require lean.landed_slope * tip_height <= million * lean.reach, lean.hung_kg >= 0
  claim lean.resists_at_landed_slope()
}

// She has her freeboard at the eased slope, but for the millionth that rounding may lose.
proof fn easing_keeps_the_freeboard(lean: PortLean, freeboard: Int) {
  require 0 <= lean.hung_kg <= lean.load_kg, lean.load_kg > 0
  require lean.easing == port_easing(lean.hull, lean.load_kg, lean.hung_kg, lean.span())
  require has_freeboard(lean.hull, lean.landed_kg + lean.load_kg, lean.pick_up_slope, freeboard)
  require has_freeboard(lean.hull, lean.landed_kg, lean.landed_slope, freeboard)
  claim has_freeboard(lean.hull, lean.landed_kg + lean.hung_kg, lean.slope() - 1, freeboard)

  // A millionth of slope and a kilogram each lower her deck edge by this much.
  (per_slope, per_kg) = (sinkage(lean.hull) * lean.hull.beam.units, 2 * million * cubic_metre)
  (load_kg, hung_kg, span) = (lean.load_kg, lean.hung_kg, max(lean.span(), 0))
  share = hung_kg * span / load_kg + 1
  mul_monotonic(hung_kg * span, load_kg * share, per_slope)
  if per_slope * span >= per_kg * load_kg {
    // Her deck edge is lower once landed than at pick-up, and now it's no lower than once landed.
    mul_monotonic(per_kg * load_kg, per_slope * span, hung_kg)
    prove per_slope * share >= per_kg * hung_kg
  } else {
    // It's lower at pick-up, and now it's no lower than then.
    mul_monotonic(per_slope * span, per_kg * load_kg, load_kg - hung_kg)
    prove per_slope * (span - share) <= per_kg * (load_kg - hung_kg)
    mul_monotonic(lean.landed_slope - span, lean.pick_up_slope, per_slope)
  }
}

// She resists enough at the two slopes, and the sag is covered, so she does between them.
proof fn between_two_slopes(lean: PortLean) {
  require 0 < lean.easing <= lean.span(), lean.easing * lean.load_kg <= lean.hung_kg * lean.span()
  require lean.half_beam >= 0
  require lean.resists_at_landed_slope(),
    lean.resists_at_pick_up_slope(),
    lean.sag() <= lean.spare()

  spec heeling = lean.landed_heeling - lean.hung_kg * (lean.half_beam + lean.reach)
  claim lean.resistance_at(lean.slope()) >= to_hold(heeling)

  // The straight line weighs each end by how far the slope is from the other.
  (at_landed, at_pick_up) =
    (lean.resistance_at(lean.landed_slope), lean.resistance_at(lean.pick_up_slope))
  line = lean.past_pick_up() * at_landed + lean.easing * at_pick_up
  prove lean.span() * lean.resistance_at(lean.slope()) == line - lean.sag()

  // The two ends' bounds are weighed in the same way. The easing is at most the hook's share of the
  // span, so pick-up's lever of half the beam counts for no more than what's on the hook.
  prove line >= lean.span() * to_hold(heeling) + lean.spare() by {
    mul_monotonic(
      to_hold(lean.landed_heeling - lean.hung_kg * lean.reach) + lean.km_credit(),
      at_landed,
      lean.past_pick_up(),
    )
    mul_monotonic(
      to_hold(lean.landed_heeling - lean.load_kg * lean.half_beam),
      at_pick_up,
      lean.easing,
    )
  }
}

// The sag is no more than there is to spare. Nearly always, `km_credit` covers it alone.
proof fn the_sag_is_covered(lean: PortLean) {
  require lean.walls <= waterplane_moment(lean.hull), lean.hung_kg > 0, lean.pick_up_slope >= 0
  require 0 < lean.easing <= lean.span(), lean.easing <= slope_worth(lean.hull, lean.hung_kg)
  require has_wet_bilge(lean.hull, lean.landed_kg, lean.landed_slope), lean.km_gain >= 0
  require lean.hung_kg * lean.landed_kg * cubic_metre < (lean.km_gain + 1) * sinkage(lean.hull)
  require is_wide_enough(lean.hull.beam.units, lean.reach)
  claim lean.sag() <= lean.spare()

  (steepest, past) = (lean.landed_slope, lean.past_pick_up())

  // Together, these two bound the sag by the gain + 1.
  the_sag_is_small(lean)
  the_km_gain_keeps_up(lean)
  mul_monotonic(
    3 * waterplane_moment(lean.hull) * lean.easing * steepest,
    million * million * (lean.km_gain + 1),
    past * steepest,
  )
  prove lean.sag() <= million * million * (lean.km_gain + 1) * past * steepest

  if lean.km_gain > 0 {
    // The credit is for twice the gain, which is at least the gain + 1.
    mul_monotonic(1, lean.km_gain, past * steepest)
  } else {
    // The gain has rounded to nothing, so she draws less than a centimetre.
    mul_monotonic(1, lean.hung_kg, lean.landed_kg)

    // Her bilge is wet, so the slope moves her side by less than that.
    prove lean.hull.beam.units * steepest <= 2 * million

    // At so slight a slope, one kilogram at a lever of the reach covers the sag.
    a_slight_slope(lean.hull.beam.units, lean.reach, steepest)
  }
}

// Her walls are at most her weight × BM, and no slope or span is more than the landed slope.
proof fn the_sag_is_small(lean: PortLean) {
  require lean.walls <= waterplane_moment(lean.hull), lean.pick_up_slope >= 0
  require 0 < lean.easing <= lean.span()

  spec (plane, steepest) = (waterplane_moment(lean.hull), lean.landed_slope)
  spec parts = lean.past_pick_up() * lean.easing
  claim lean.sag() <= 3 * plane * parts * steepest * steepest

  slopes = lean.pick_up_slope + lean.slope() + steepest
  mul_monotonic(slopes, 3 * steepest, plane * parts * lean.span())
  mul_monotonic(lean.span(), steepest, 3 * plane * parts * steepest)
}

// The easing is bounded by what's on the hook, and the landed slope by her draught, since her bilge
// is wet. What's on the hook times her draught is the gain, so that bounds their product.
proof fn the_km_gain_keeps_up(lean: PortLean) {
  require 0 < lean.easing <= slope_worth(lean.hull, lean.hung_kg), lean.hung_kg >= 0
  require lean.landed_slope >= 0, has_wet_bilge(lean.hull, lean.landed_kg, lean.landed_slope)
  require lean.hung_kg * lean.landed_kg * cubic_metre < (lean.km_gain + 1) * sinkage(lean.hull)
  claim 3 * waterplane_moment(lean.hull) * lean.easing * lean.landed_slope
    <= million * million * (lean.km_gain + 1)

  (beam, sinks, per_kg) = (lean.hull.beam.units, sinkage(lean.hull), 2 * million * cubic_metre)
  (easing, steepest) = (lean.easing, lean.landed_slope)

  // Multiply the two bounds together.
  mul_monotonic(easing, slope_worth(lean.hull, lean.hung_kg), sinks * beam)
  mul_monotonic(sinks * beam * easing, per_kg * lean.hung_kg, sinks * beam * steepest)
  mul_monotonic(sinks * beam * steepest, per_kg * lean.landed_kg, lean.hung_kg)
  prove sinks * beam * beam * easing * steepest
    < 4 * million * million * million * (lean.km_gain + 1)

  // Her weight × BM is sinkage × beam² ÷ (12 × a million), rounded down.
  mul_monotonic(12 * million * waterplane_moment(lean.hull), sinks * beam * beam, easing * steepest)
}

// A ship that draws less than a centimetre needs this, for `the_sag_is_covered`.
spec fn is_wide_enough(beam: Int, reach: Int) -> Bool { beam * beam * reach >= 2 * million }

// This is where the proof rests on the least `Beam` and `Boom` in ship.stet, which at 4 m and 1 m
// give eight times enough. To lower them past that, rule out a draught of less than a centimetre.
proof fn the_beam_and_reach_suffice(ship: Ship) {
  claim is_wide_enough(ship.hull.beam.units, ship.crane.reach.units)
}

// If `slope` moves her side by at most a centimetre, its square is small beside the reach.
proof fn a_slight_slope(beam: Int, reach: Int, slope: Int) {
  require beam > 0, slope >= 0, beam * slope <= 2 * million, is_wide_enough(beam, reach)
  claim slope * slope <= 2 * million * reach

  // Square the bound on the slope, and the one on the beam does the rest.
  mul_monotonic(beam * slope, 2 * million, beam * slope)
}
