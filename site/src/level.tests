// Compares the solver and the angle that's shown with a model whose liquids run level.
import ./exercises { Exercise }
import ./fleet { likely_situation }
import ./heel { heel_of, hydrostatics_of }
import ./loading { Job, Place }
import ./model { at_rest, held_at }
import ./samples { coaster, tank, tanker }
import ./section { Section }
import ./ship { Tank }
import ./solver { heaviest_lift }
import ./stability { HeelLimit, Limits }

fn full_reach(job: Job) -> Place { :hanging(job.ship.tip_offset()) }

type Tenths = u32 where it <= 100

// The proof takes these two moments from geometry, so they're compared with the drawing's.
test "a surface's moments are those of the liquid that's drawn" (
  dry: Tenths,
  open: Tenths,
  brimming: Tenths,
  limit: HeelLimit,
) {
  surface = Surface { dry, open: open + 1, brimming }
  (width, slope) = (F64(dry + open + 1 + brimming), F64(limit).to_radians().tan())
  rise = F64(open + 1) * slope
  (below, above) = (if dry == 0 { 1.0 } else { 0.0 }, if brimming == 0 { 2.0 } else { 0.0 })
  depth = below + rise * (F64(open + 1) / 2.0 + F64(brimming)) / width
  centre = Section { width, height: below + rise + above, depth }.water(F64(limit)).centre

  // A bay's free surface moment is width³ ÷ 12.
  across = 12.0 * width * depth * centre.x / slope
  up = 12.0 * width * depth * (centre.y - depth / 2.0) * width / (slope * slope / 2.0)
  expect across.is_near(across.round(), 0.01) and up.is_near(up.round(), 0.01)
  claim some(surface.run_across()) == across.round().to_int()
  claim some(surface.run_up()) == up.round().to_int()
}

test "a deep, half-full tank doesn't take a suggested lift's deck edge under" {
  var job = Exercise.island_call.situation().job
  job.ship.tanks[0] = Tank { ..job.ship.tanks[0], length: 25, width: 8, height: 3, fill: 50 }

  // This is what the textbook correction alone would suggest.
  wet = at_rest(job, 26_833, full_reach(job)) else panic("she has an angle")
  expect wet.freeboard.is_near(-0.04, 0.005)

  found = heaviest_lift(job, Limits { heel: 20, freeboard: 0.05, gm: 0.15 })
  rest = at_rest(job, found.kg, full_reach(job)) else panic("she has an angle")
  expect found.obstacle == :breach(:full_reach, :deck_edge) and 0.05 <= rest.freeboard < 0.052
}

test "with her liquids level, a suggested lift keeps to the angle and the freeboard" (seed: u32) {
  set_time_limit(2m)
  situation = likely_situation(seed)
  (job, kg) = (situation.job, heaviest_lift(situation.job, situation.limits).kg)
  if kg == 0 { return }

  (stow, tip) = (job.lot().offset.units, job.ship.tip_offset())
  for place in [Place.stowed, :hanging(stow), :hanging((stow + tip) / 2), :hanging(tip), :landed] {
    rest = at_rest(job, kg, place) else panic("she capsizes")
    expect rest.degrees.abs() <= F64(situation.limits.heel)
    expect rest.freeboard >= F64(situation.limits.freeboard)
  }
}

test "a suggested lift keeps to the limits while the boat is taking its weight" {
  set_time_limit(2m)
  situation = likely_situation(u32(each(0..100)))
  kg = heaviest_lift(situation.job, situation.limits).kg
  if kg == 0 { return }

  for quarters in 1..=3 {
    var job = copy situation.job
    taken = kg * quarters / 4
    job.send_ashore(taken)
    rest = at_rest(job, kg - taken, full_reach(job)) else panic("she capsizes")
    expect rest.degrees.abs() <= F64(situation.limits.heel)
    expect rest.freeboard >= F64(situation.limits.freeboard)
  }
}

test "a top heavy ship whose bilge is about to lift is held, if only just" {
  situation = likely_situation(9_895_636)
  (job, kg) = (situation.job, heaviest_lift(situation.job, situation.limits).kg)
  expect at_rest(job, kg, full_reach(job)) is some(rest) and rest.degrees.is_near(8.27, 0.01)
  expect held_at(job, kg, full_reach(job), 9.0).lever < 0.0
}

test "at no angle is she shown with more righting lever than level liquid leaves her" (seed: u32) {
  situation = likely_situation(seed)
  (job, kg) = (situation.job, situation.lift_kg())
  hydrostatics = hydrostatics_of(job.ship, job.loading(kg, full_reach(job)))
  if hydrostatics.draught >= hydrostatics.depth { return }

  for degrees in [2.0, 10.0, 19.0, 21.0, 35.0, 60.0] {
    modelled =
      hydrostatics.side() * held_at(job, kg, full_reach(job), hydrostatics.side() * degrees).lever
    expect hydrostatics.lever(degrees) <= modelled + 1e-6
    if hydrostatics.slosh == 0.0 { expect hydrostatics.lever(degrees) > modelled - 0.005 }
  }
}

test "until the liquid meets a tank's top or floor, the angle shown is the model's" {
  var job = Job { ship: coaster, chosen: 1 }

  // Its surface stays between the two until 45°.
  job.ship.tanks[0] = Tank { ..tank, length: 10, height: 4, bays: 2 }
  kg = each(1_000, 30_000, 60_000, 75_000)
  modelled = at_rest(job, kg, full_reach(job)) else panic("she has an angle")
  shown = heel_of(job.ship, job.loading(kg, full_reach(job))).degrees()
  expect shown is some(degrees) and degrees.is_near(modelled.degrees, 1e-4)
}

test "a ship that weakens as she heels may lift what she can hold at her strongest" {
  job = Job { ship: tanker, chosen: 1 }

  // The most w for which 10 w = t × (717.91 − 15 w − 6583.33 t² ÷ 2) has a root, at about 13.6°.
  found = heaviest_lift(job, Limits { heel: 20, freeboard: 0.3, gm: 0.01 })
  expect found.kg == 9_323 and found.obstacle == :breach(:full_reach, :lever)
  shown = heel_of(job.ship, job.loading(found.kg, full_reach(job))).degrees()
  expect shown is some(degrees) and degrees.is_near(13.6, 0.2)
}

test "tanks that are all but empty cost her as much as half-full ones" {
  var situation = Exercise.slack_tanks.situation()
  for edit slack in situation.job.ship.tanks { slack.fill = 1 }
  (job, place) = (situation.job, full_reach(situation.job))
  expect heaviest_lift(job, situation.limits).kg == 4_096
  expect at_rest(job, 12_329, place) is some(rest) and rest.degrees.is_near(5.0, 0.001)
  expect heel_of(job.ship, job.loading(30_000, place)) == :capsizes
  expect at_rest(job, 30_000, place) is some(rest) and rest.degrees.is_near(12.65, 0.01)
}
