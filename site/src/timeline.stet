// A lift from start to finish, as one number that can be played or dragged.
import ./loading { Job, Place }
import ./swing

pub type Progress = Int where 0 <= it <= 400

pub table Step | title: Str  | progress: Progress {
  stowed       | "Stowed"    | 0
  hoisted      | "Hoisted"   | 100
  swung_out    | "Swung out" | 200
  lowered      | "Lowered"   | 300
  landed       | "Landed"    | 400
}

// The step that's being worked toward, or that has just been reached.
pub table step_at(progress: Progress) -> Step {
  0         => :stowed
  1..=100   => :hoisted
  101..=200 => :swung_out
  201..=399 => :lowered
  else      => :landed
}

// The centimetres from the centreline to the crane's tip.
pub fn hook_offset(job: Job, progress: Progress) -> Int {
  // It starts over the stow, stays within the swing that the solver has checked, and ends right
  // out.
  claim if progress <= Step.hoisted.progress { result == job.lot().offset.units }
  claim swing.is_on_the_way(job, result)
  claim if progress >= Step.swung_out.progress { result == job.ship.tip_offset() }

  (from, to) = (job.lot().offset.units, job.ship.tip_offset())
  swung = (progress - Step.hoisted.progress).clamp(0, 100)
  from + (to - from) * swung / 100
}

pub fn place_at(job: Job, progress: Progress) -> Place {
  claim (result is :landed) == (progress == 400)

  // The hook stays within the swing that the solver has checked.
  claim if result is :hanging(offset) { swing.is_on_the_way(job, offset) }

  match step_at(progress) {
    :stowed => :stowed
    :landed => :landed
    else => :hanging(hook_offset(job, progress))
  }
}
