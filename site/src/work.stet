// All that the trainee has entered, which is a plan for each exercise.
import json { Json }
import ./exercises { Exercise }
import ./plan { Plan }

// The `plan` is that of the open `exercise`. The others' plans are `set_aside` as they were left.
pub data Work is Json { exercise: Exercise, plan: Plan, set_aside: Map<Exercise, Plan> = Map() }

pub fn Work.new(exercise: Exercise) -> Work { Work { exercise, plan: exercise.plan() } }

fn Work.plan_for(self, exercise: Exercise) -> Plan {
  if exercise == @exercise { @plan } else { @set_aside.get(exercise) else exercise.plan() }
}

pub fn Work.turn_to(edit self, chosen: Exercise) {
  // Nothing that was entered in any exercise is lost.
  claim every exercise: Exercise { @plan_for(exercise) == (old self).plan_for(exercise) }
  claim @plan_for(old @exercise) == old @plan
  claim @exercise == chosen and @plan == (old self).plan_for(chosen)

  if chosen == @exercise { return }
  plan = @plan_for(chosen)
  @set_aside[@exercise] = @plan
  _ = @set_aside.swap_remove(chosen)
  @exercise = chosen
  @plan = plan
}
