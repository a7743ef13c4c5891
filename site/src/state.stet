// What the page knows, and what follows from it.
import ./advice { heaviest_lift, obstacle }
import ./exercises { Exercise }
import ./heel { heel_of, trim_of }
import ./plan { Plan }
import ./stability
import ./timeline { Progress, Step, place_at }

pub var plan = Exercise.island_call.plan()
pub var progress: Progress = Step.swung_out.progress

pub live job = @plan.job
pub live hull = @job.ship.hull
pub live lift_kg = @plan.lift_kg()
pub live best = heaviest_lift(@job, @plan.limits)
pub live objection = obstacle(@job, @plan.limits, @lift_kg)

// These describe the moment of the lift that's being shown.
pub live place = place_at(@job, @progress)
pub live loading = @job.loading(@lift_kg, @place)
pub live trim = trim_of(@hull, @loading)
pub live rest = heel_of(@hull, @loading)
pub live freeboard = @rest.degrees().map(degrees => @trim.freeboard(degrees))
pub live is_awash = @freeboard is some(metres) and metres <= 0.0
pub live breach = stability.breach(@hull, @loading, @plan.limits)

pub fn start(exercise: Exercise) {
  @plan = exercise.plan()
  @progress = Step.swung_out.progress
}

pub fn change(make_change: fn(edit Plan)) { make_change(edit @plan) }

pub fn lift_the_heaviest() {
  kg = @best.kg
  change(it => it.asked_kg = kg)
  @progress = Step.swung_out.progress
}
