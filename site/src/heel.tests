import ./loading { Job, Place }
import ./samples { coaster, loaded }
import ./ship { Metres, Ship }
import ./solver { heaviest_lift }
import ./stability { Limits }

const tankless = Ship { ..coaster, tanks: [] }

// The expected angles and freeboards come from clipping a polygon, in a separate program.
fn rests_at(loading: Loading, degrees: F64, freeboard: F64) -> Bool {
  found = heel_of(tankless, loading).degrees() else return false
  found.is_near(degrees, 1e-4)
    and hydrostatics_of(tankless, loading).freeboard(found).is_near(freeboard, 1e-4)
}

test "she leans toward her weight, and not at all if it's in the middle" {
  expect rests_at(loaded(820, 300, 10_000_000), 3.2118, 1.7194)
  expect rests_at(loaded(820, 300, -10_000_000), -3.2118, 1.7194)
  expect heel_of(tankless, loaded(820, 300)) == :leans(0.0)
}

test "she still finds her angle with her deck edge under or her bilge out" {
  expect rests_at(loaded(1435, 300, 17_000_000), 5.9258, -0.0192)
  expect rests_at(loaded(164, 300, 29_520_000), 5.9567, 3.0864)
}

test "there's no angle for a ship that's unstable, pulled right over or sunk" {
  expect heel_of(tankless, loaded(820, 516)) is :leans(_)
  expect heel_of(tankless, loaded(820, 517)) == :unstable
  expect heel_of(tankless, Loading { ..loaded(820, 516), slosh: 546_666 }) == :unstable
  expect heel_of(tankless, loaded(1435, 300, 40_000_000)) == :capsizes
  expect heel_of(tankless, loaded(1640, 100)) == :sinks
}

test "the deck edge goes under where the freeboard meets half the beam" {
  expect hydrostatics_of(tankless, loaded(820, 300)).deck_edge_angle().is_near(21.8014, 1e-4)

  // Her bilge is out by then, and the sea makes a triangle of 4 m² that's 4 m high.
  expect hydrostatics_of(tankless, loaded(164, 300)).deck_edge_angle().is_near(63.4349, 1e-4)
}

// A number from 0 to 100, which says how far up a range to go.
type Dial = Int where 0 <= it <= 100

// Changes to the sample ship that mostly leave her able to lift something.
data Variation {
  hull: Dial,
  rice: Dial,
  height: Dial,
  list: Dial,
  stow: Dial,
  reach: Dial,
  fill: Dial,
}

fn varied(dials: Variation) -> Job {
  var ship = coaster
  ship.hull.beam = Metres.units(801 + 7 * dials.hull)
  ship.lots[0].kg = 10_000 * dials.rice
  ship.lots[0].height = Metres.units(100 + 3 * dials.height)
  ship.lots[0].offset = Metres.units(dials.list - 50)
  ship.lots[1].offset = Metres.units(3 * dials.stow - 150)
  ship.crane.reach = Metres.units(100 + 10 * dials.reach)
  ship.tanks[0].fill = dials.fill
  Job { ship, chosen: 1 }
}

// The most heel and the least freeboard at any stage, or none if there's a stage with no angle.
fn worst_of_lift(job: Job, kg: Int) -> (F64, F64)? {
  (from, to) = (job.lot().offset.units, job.ship.tip_offset())
  swing = List.filled_by(5, i => Place.hanging(from + (to - from) * i / 4))
  var most_heel = 0.0, least_freeboard = F64.infinity()
  for place in swing + [Place.stowed, :landed] {
    loading = job.loading(kg, place)
    degrees = try heel_of(job.ship, loading).degrees()
    most_heel = max(most_heel, degrees.abs())
    least_freeboard = min(least_freeboard, hydrostatics_of(job.ship, loading).freeboard(degrees))
  }

  (most_heel, least_freeboard)
}

// The solver uses a formula in whole numbers and this file uses the hull's shape, so each checks
// the other.
test "the suggested lift is drawn within the limits, and right at the one that stops it" (
  dials: Variation,
  limit: stability.HeelLimit,
) {
  job = varied(dials)
  found = heaviest_lift(job, Limits { heel: limit, freeboard: 0.01, gm: 0.01 })
  if found.kg == 0 { return }

  (heel, freeboard) = worst_of_lift(job, found.kg) else panic("the lift has no angle")
  expect heel <= F64(limit) and freeboard > 0.009
  if found.obstacle is not :breach(_, :heel | :deck_edge) { return }

  // One more kilogram goes past it, apart from the rounding of a slope to millionths.
  (more_heel, less_freeboard) = worst_of_lift(job, found.kg + 1) else return
  expect more_heel > F64(limit) - 0.0001 or less_freeboard < 0.0101
}

// These ships are of any size that can be entered, and most of them are absurd.
test "no lift is suggested that's drawn with the deck edge under" (job: Job, limits: Limits) {
  found = heaviest_lift(job, limits)
  worst = worst_of_lift(job, found.kg)
  if found.kg > 0 {
    expect worst is some((heel, freeboard)) and heel <= F64(limits.heel) and freeboard > 0.0
  }
}
