// Keeps the trainee's work in the browser, with a history for Undo.
import storage
import extra/undo
import ./exercises { Exercise }
import ./plan { Plan }
import ./work { Work }

// Undoing past another tab's change would erase it.
live store = storage.slot("work", Work(:island_call), on.outside_change: forget_history())

var history = undo.History<Work>.new(max_steps: 200)

// The slider that made the latest change, if one did.
var last_slider: Text? = none

pub live plan = @store.value.plan
pub live exercise = @store.value.exercise
pub live can_undo = @history.can_undo()

pub fn turn_to(chosen: Exercise) {
  var work = copy @store.value
  work.turn_to(chosen)
  save(work, none)
}

// A run of changes from one `slider` is undone as one step.
pub fn change(make_change: fn(edit Plan), slider: Text? = none) {
  var work = copy @store.value
  make_change(edit work.plan)
  save(work, slider)
}

// Saves a change that isn't a step of its own. Undo takes it back along with the step before it.
pub fn amend(make_change: fn(edit Plan)) {
  var work = copy @store.value
  make_change(edit work.plan)
  @store.set(work)
  @last_slider = none
}

fn save(work: Work, slider: Text?) {
  if work == @store.value { return }
  if slider is none or slider != @last_slider { @history.record(@store.value) }
  @last_slider = slider
  @store.set(work)
}

pub fn take_back() {
  var work = copy @store.value
  if @history.undo(edit work) { @store.set(work) }
  @last_slider = none
}

fn forget_history() {
  @history.clear()
  @last_slider = none
}
