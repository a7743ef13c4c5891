// What happens today in the cases that README.md puts to the owner. None of it is a rule, so change
// a test here when its question is answered.
import ./advice { heaviest_lift }
import ./exercises { Exercise }
import ./heel { heel_of, trim_of }
import ./layout { pose_of, tip_at }
import ./loading { Job, Place }
import ./section { Point }
import ./ship { Crane }
import ./stability { Limits }
import ./timeline { Step }

fn full_reach(job: Job) -> Place { :hanging(job.ship.tip_offset()) }

// How far out from her centreline the crane's tip is drawn at full reach, and how far above the
// sea.
fn tip_with(job: Job, kg: Int, place: Place) -> Point {
  loading = job.loading(kg, place)
  degrees = heel_of(job.ship, loading).degrees() else panic("she has an angle")
  pose_of(trim_of(job.ship, loading), degrees).world(tip_at(job, Step.swung_out.progress))
}

test "a suggested lift can put the crane's tip in the sea" {
  var plan = Exercise.island_call.plan()
  plan.job.ship.crane = Crane { ..plan.job.ship.crane, reach: 15, height: 1 }
  kg = heaviest_lift(plan.job, Limits { ..plan.limits, heel: 15 }).kg
  expect kg == 17_848 and tip_with(plan.job, kg, full_reach(plan.job)).y.is_near(-2.06, 0.01)
}
