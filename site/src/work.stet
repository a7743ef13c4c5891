// All that the trainee has entered, which is a situation for each exercise.
import json { Json }
import ./exercises { Exercise }
import ./situation { Situation }

// The `situation` is that of the open `exercise`. The others are `set_aside` as they were left.
pub data Work {
  exercise: Exercise,
  situation: Situation,
  set_aside: Map<Exercise, Situation> = Map(),
}

// Browsers already hold it under this key.
pub Work is Json { situation as "plan" }

pub fn Work.new(exercise: Exercise) -> Work { Work { exercise, situation: exercise.situation() } }

fn Work.situation_in(self, exercise: Exercise) -> Situation {
  if exercise == @exercise {
    @situation
  } else {
    @set_aside.get(exercise) else exercise.situation()
  }
}

pub fn Work.turn_to(edit self, chosen: Exercise) {
  // Nothing that was entered in any exercise is lost.
  claim every exercise: Exercise { @situation_in(exercise) == (old self).situation_in(exercise) }
  claim @situation_in(old @exercise) == old @situation
  claim @exercise == chosen and @situation == (old self).situation_in(chosen)

  if chosen == @exercise { return }
  situation = @situation_in(chosen)
  @set_aside[@exercise] = @situation
  _ = @set_aside.swap_remove(chosen)
  @exercise = chosen
  @situation = situation
}
