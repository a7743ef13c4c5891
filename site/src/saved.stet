// Keeps the trainee's work in the browser, with a history for Undo.
import json { Json }
import storage
import extra/undo
import ./exercises { Exercise }
import ./plan { Plan }

// The plan, and the exercise that it started from.
data Work is Json { exercise: Exercise, plan: Plan }

fn work_for(exercise: Exercise) -> Work { Work { exercise, plan: exercise.plan() } }

// Undoing past another tab's change would erase it.
live store = storage.slot("work", work_for(:island_call), on.outside_change: forget_history())

var history = undo.History<Work>.new(max_steps: 200)

// The slider that made the latest change, if one did.
var last_slider: Text? = none

pub live plan = @store.value.plan
pub live exercise = @store.value.exercise
pub live can_undo = @history.can_undo()

pub fn start(chosen: Exercise) { save(work_for(chosen), none) }

// A run of changes from one `slider` is undone as one step.
pub fn change(make_change: fn(edit Plan), slider: Text? = none) {
  var work = copy @store.value
  make_change(edit work.plan)
  save(work, slider)
}

fn save(work: Work, slider: Text?) {
  if work == @store.value { return }
  if slider is none or slider != @last_slider { @history.record(@store.value) }
  @last_slider = slider
  @store.set(work)
}

pub fn take_back() {
  var work = copy @store.value
  if @history.undo(edit work) { @store.set(work) }
  @last_slider = none
}

fn forget_history() {
  @history.clear()
  @last_slider = none
}
