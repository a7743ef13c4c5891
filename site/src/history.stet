// What counts as a step of Undo, and what each step brings back.
import extra/undo
import ./pump { Pump }
import ./work { Work }

// What made a change, as far as that matters to Undo.
pub type Cause = slider(name: Text) | pump_weight | pump_tanks | other

// What the latest changes were part of, if the next one may belong with them.
type Run = ended | sliding(slider: Text) | passing_through(earlier_pair: Pump)

// Typing for the pump, or an Undo, ends a slide. But it leaves the pump's tanks as they were.
fn Run.interrupted(self) -> Run {
  if self is :sliding(_) { :ended } else { self }
}

data Snapshot { work: Work, run: Run }

pub type History { steps: undo.History<Snapshot>, run: Run }

pub fn History.new() -> History {
  History { steps: undo.History<Snapshot>.new(max_steps: 200), run: :ended }
}

pub fn History.can_undo(self) -> Bool { @steps.can_undo() }

// This is the whole rule. A change that isn't a step is taken back along with the step before it.
pub fn History.note(edit self, before: Work, after: Work, cause: Cause) {
  match cause {
    :other => @add_step(before, after, :ended)

    // A run of moves by one slider is one step.
    :slider(name) => if @run != :sliding(name) { @add_step(before, after, :sliding(name)) }

    // Typing a weight to pump is never a step.
    :pump_weight => @run = @run.interrupted()

    // A mismatched pair is only passed through, so the next pair counts from the one before it.
    :pump_tanks => {
      var start = before
      if @run is :passing_through(pair) { start.situation.pump = pair }
      if after.situation.pump.mismatch(after.situation.job.ship) is none {
        @run = :ended
        @add_step(start, after, :ended)
      } else {
        @run = :passing_through(start.situation.pump)
      }
    }
  }
}

// A change that leaves the work as it was is no step, and doesn't end a run.
fn History.add_step(edit self, before: Work, after: Work, next_run: Run) {
  if after == before { return }
  @steps.record(Snapshot { work: before, run: @run })
  @run = next_run
}

// Returns the work as it was before the latest step, or none if there's no step left.
pub fn History.take_back(edit self, work: Work) -> Work? {
  var shown = Snapshot { work, run: @run }
  if not @steps.undo(edit shown) { return none }
  @run = shown.run.interrupted()
  shown.work
}
