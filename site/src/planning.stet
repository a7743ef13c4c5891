// Keeps the plan for the call in step with what's entered, without holding up a slider.
import worker
import ./loading { Job }
import ./plan { Plan, is_short, plan_for }
import ./saved
import ./situation { Situation }

// All that the plan depends on, so that sliding the weight to lift doesn't plan it again.
live given = Situation {
  ..saved.situation,
  job: Job { ..saved.situation.job, chosen: 0 },
  asked_kg: 0,
  typed_for_pump: "",
}

data WorkedOut { given: Situation, plan: Plan }

var latest: WorkedOut? = none

// It's none while a long one is being worked out, so it's never that of earlier figures.
pub live plan: Plan? = if is_short(@given) {
  plan_for(@given)
} else if @latest is some(done) and done.given == @given {
  done.plan
} else {
  none
}

task work_out_a_long_plan {
  run while @plan is none
  restart on @given

  // A slider that's still moving would only make it start again.
  await sleep(150ms)
  situation = @given

  // If the worker can't be loaded, the page does the work itself.
  found = await worker.run(() => plan_for(situation))
  @latest = WorkedOut { given: situation, plan: found else plan_for(situation) }
}
