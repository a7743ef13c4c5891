// What the page knows, and what follows from it.
import ./choice { set_up_the_next }
import ./exercises { Exercise }
import ./reading { reading_at, take_the_suggestion, worded_suggestion }
import ./saved
import ./solver { obstacle }
import ./timeline { Progress, Step }

pub var progress: Progress = Step.swung_out.progress

pub live situation = saved.situation
pub live job = @situation.job
pub live hull = @job.ship.hull
pub live lift_kg = @situation.lift_kg()
live limits = @situation.limits
pub live worded = worded_suggestion(@job, @limits)
pub live suggestion = @worded.suggestion
pub live objection = obstacle(@job, @limits, @lift_kg)

// These describe the moment of the lift that's being shown.
pub live shown = reading_at(@situation, @progress)
pub live place = @shown.place
pub live loading = @shown.loading
pub live hydrostatics = @shown.hydrostatics
pub live rest = @shown.rest
pub live freeboard = @rest.degrees().map(degrees => @hydrostatics.freeboard(degrees))
pub live is_awash = @freeboard is some(metres) and metres <= 0.0

pub fn turn_to(exercise: Exercise) {
  saved.turn_to(exercise)
  jump_to(Step.swung_out.progress)
}

// Puts the open exercise back as it was set.
pub fn start_over() {
  fresh = saved.exercise.situation()
  saved.change(it => it = fresh)
  jump_to(Step.swung_out.progress)
}

pub fn lift_the_suggestion() {
  saved.change(it => take_the_suggestion(edit it))
  jump_to(Step.swung_out.progress)
}

pub fn set_up_the_next_lift() {
  saved.change(it => set_up_the_next(edit it))
  jump_to(Step.stowed.progress)
}

// The landed cargo leaves for good, and the next lift starts from what remains.
pub fn send_ashore() {
  if @place is not :landed { return }
  saved.change(it => it.send_ashore())
  jump_to(Step.stowed.progress)
}

pub fn prefers_stillness() -> Bool { Window.matches_media("(prefers-reduced-motion: reduce)") }

pub live is_playing = travel.running

// Whether the crane was paused partway, which may have been just as it reached a step.
var is_paused = false

pub fn jump_to(to: Progress) {
  travel.stop()
  @is_paused = false
  @progress = to
}

pub fn go_to(step: Step) {
  if prefers_stillness() { jump_to(step.progress) } else { travel(step.progress, 400.0) }
}

pub fn play_or_pause() {
  if travel.running {
    @is_paused = @progress < Step.landed.progress
    return travel.stop()
  }

  // A lift that was paused, or dragged to between two steps, goes on from there.
  if not @is_paused and Step.all.any(step => step.progress == @progress) {
    @progress = Step.stowed.progress
  }

  travel(Step.landed.progress, 50.0)
}

// `speed` is in progress a second, of which each step has 100.
action travel(to: Progress, speed: F64) {
  restart if running

  @is_paused = false
  from = @progress
  var moved = 0.0, last_frame = await Window.next_frame()
  while @progress != to {
    now = await Window.next_frame()

    // A hidden tab gets no frames, and the lift waits for it.
    moved += speed * min(now - last_frame, 100.0) / 1000.0
    last_frame = now
    distance = moved.to_int_clamped(0, (to - from).abs())
    @progress = if to > from { from + distance } else { from - distance }
  }
}
