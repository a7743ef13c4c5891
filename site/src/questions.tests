// What happens today in the cases that README.md puts to the owner. None of it is a rule, so change
// a test here when its question is answered.
import ./advice { heaviest_lift }
import ./exercises { Exercise }
import ./heel { heel_of, trim_of }
import ./layout { pose_of, tip_at }
import ./loading { Job, Place }
import ./model { at_rest }
import ./section { Point }
import ./ship { Crane, Hull, Lot, Ship }
import ./stability { Limits }
import ./timeline { Step }

fn full_reach(job: Job) -> Place { :hanging(job.ship.tip_offset()) }

// How far out from her centreline the crane's tip is drawn at full reach, and how far above the
// sea.
fn tip_with(job: Job, kg: Int, place: Place) -> Point {
  loading = job.loading(kg, place)
  degrees = heel_of(job.ship, loading).degrees() else panic("she has an angle")
  pose_of(trim_of(job.ship, loading), degrees).world(tip_at(job, Step.swung_out.progress))
}

test "a suggested lift can put the crane's tip in the sea" {
  var plan = Exercise.island_call.plan()
  plan.job.ship.crane = Crane { ..plan.job.ship.crane, reach: 15, height: 1 }
  kg = heaviest_lift(plan.job, Limits { ..plan.limits, heel: 15 }).kg
  expect kg == 17_848 and tip_with(plan.job, kg, full_reach(plan.job)).y.is_near(-2.06, 0.01)
}

// Landing the deck cargo lists her far to port, which brings her tall, short crane back inboard.
const short_reach = Ship {
  hull: Hull { length: 40, beam: 14.37, depth: 13.9, kg: 6_000_000, centre: 5.3 },
  crane: Crane { reach: 1, height: 18.24, rating: 500_000 },
  lots: [
    Lot { name: "Deck cargo", kg: 500_000, height: 8.6, offset: 6.82 },
    Lot { name: "Ballast", kg: 1_013_000, height: 5.38, offset: -4.1 },
  ],
  tanks: [],
}

test "with the hook back over her deck, its edge can dip while the boat takes the weight" {
  var job = Job { ship: short_reach, chosen: 0 }
  kg = heaviest_lift(job, Limits { heel: 20, freeboard: 0.01, gm: 0.15 }).kg
  expect kg == 499_648 and tip_with(job, kg, :landed).x < F64(job.ship.hull.beam) / 2.0

  // The boat has three quarters of it, and the hook has the rest.
  job.send_ashore(kg - kg / 4)
  expect at_rest(job, kg / 4, full_reach(job)) is some(rest)
    and rest.freeboard.is_near(-0.023, 0.001)
}

test "tanks that are all but empty cost her as much as half-full ones" {
  var plan = Exercise.slack_tanks.plan()
  for edit tank in plan.job.ship.tanks { tank.fill = 1 }
  (job, place) = (plan.job, full_reach(plan.job))
  expect heaviest_lift(job, plan.limits).kg == 4_096
  expect at_rest(job, 12_329, place) is some(rest) and rest.degrees.is_near(5.0, 0.001)
  expect heel_of(job.ship, job.loading(30_000, place)) == :capsizes
  expect at_rest(job, 30_000, place) is some(rest) and rest.degrees.is_near(12.65, 0.01)
}
