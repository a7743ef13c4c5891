// Keeps the trainee's work in the browser, with a history for Undo.
import storage
import extra/undo
import ./exercises { Exercise }
import ./pump { Pump }
import ./situation { Situation }
import ./work { Work }

// Undoing past another tab's change would erase it.
live store = storage.slot("work", Work(:island_call), on.outside_change: forget_history())

// While the pump's tanks are only being passed through, this is the pair that it had before.
var earlier_pair: Pump? = none

// What Undo brings back.
data Snapshot { work: Work, earlier_pair: Pump? }

var history = undo.History<Snapshot>.new(max_steps: 200)

// The slider that made the latest change, if one did.
var last_slider: Text? = none

pub live situation = @store.value.situation
pub live exercise = @store.value.exercise
pub live can_undo = @history.can_undo()

pub fn turn_to(chosen: Exercise) {
  var work = copy @store.value
  work.turn_to(chosen)
  save(work, none)
}

// A run of changes from one `slider` is undone as one step.
pub fn change(make_change: fn(edit Situation), slider: Text? = none) {
  var work = copy @store.value
  make_change(edit work.situation)
  save(work, slider)
}

// Saves a change that isn't a step of its own. Undo takes it back along with the step before it.
pub fn amend(make_change: fn(edit Situation)) {
  var work = copy @store.value
  make_change(edit work.situation)
  @store.set(work)
  @last_slider = none
}

// A pair that the pump refuses is only passed through, so the next pair counts from the one before.
pub fn choose_tanks(pair: Pump) {
  if pair.mismatch(@situation.job.ship) is not none {
    if @earlier_pair is none { @earlier_pair = @situation.pump }
    amend(it => it.pump = pair)
  } else {
    if @earlier_pair.take() is some(earlier) { amend(it => it.pump = earlier) }
    change(it => it.pump = pair)
  }
}

fn save(work: Work, slider: Text?) {
  if work == @store.value { return }
  if slider is none or slider != @last_slider { @history.record(snapshot()) }
  @earlier_pair = none
  @last_slider = slider
  @store.set(work)
}

fn snapshot() -> Snapshot { Snapshot { work: @store.value, earlier_pair: @earlier_pair } }

pub fn take_back() {
  var shown = snapshot()
  if @history.undo(edit shown) { @store.set(shown.work) }
  @earlier_pair = shown.earlier_pair
  @last_slider = none
}

fn forget_history() {
  @history.clear()
  @earlier_pair = none
  @last_slider = none
}
