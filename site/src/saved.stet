// Keeps the trainee's work in the browser, with a history for Undo.
import storage
import ./exercises { Exercise }
import ./history { Cause, History }
import ./situation { Situation }
import ./work { Work }

var history = History()

// Undoing past another tab's change would erase it.
live store = storage.slot("work", Work(:island_call), on.outside_change: @history = History())

pub live situation = @store.value.situation
pub live exercise = @store.value.exercise
pub live can_undo = @history.can_undo()

pub fn turn_to(chosen: Exercise) { save(work => work.turn_to(chosen), :other) }

pub fn change(make_change: fn(edit Situation), cause: Cause = :other) {
  save(work => make_change(edit work.situation), cause)
}

fn save(make_change: fn(edit Work), cause: Cause) {
  var work = copy @store.value
  make_change(edit work)
  @history.note(@store.value, work, cause)
  if work != @store.value { @store.set(work) }
}

pub fn take_back() {
  if @history.take_back(@store.value) is some(work) { @store.set(work) }
}
