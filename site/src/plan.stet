// Everything that the trainee has entered: the ship, the lift and its limits.
import json { Json }
import ./loading { Job }
import ./ship { Kilograms }
import ./stability { Limits }

pub data Plan is Json { job: Job, limits: Limits, asked_kg: Kilograms }

// The crane lifts what was asked for, as far as there's cargo under its tip to lift.
pub fn Plan.lift_kg(self) -> Kilograms {
  claim result <= @job.lot().kg and result <= @asked_kg
  claim if @job.can_reach() and @asked_kg <= @job.lot().kg { result == @asked_kg }

  if @job.can_reach() { min(@asked_kg, @job.lot().kg) } else { 0 }
}

pub fn Plan.choose(edit self, lot: Int) {
  require 0 <= lot < @job.ship.lots.size

  @job.chosen = lot
}
