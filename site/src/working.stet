// The sums behind a lift at full reach, set out as a trainee would do them. They're in metres.
import ./heel { Heel, Hydrostatics, heel_of, hydrostatics_of }
import ./loading { Job, Loading }
import ./section { metres }
import ./ship { Ship }
import ./swing

pub data Working {
  kg: Int,
  total_kg: Int,

  // How far the load has in effect been moved, from its stow to the crane's tip.
  up: F64,
  out: F64,
  hydrostatics: Hydrostatics,
  rest: Heel,

  // What would happen if no liquid could move.
  rest_if_frozen: Heel,

  // The GM that each tank costs her.
  losses: List<(Text, F64)>,
}

pub fn work_out(job: Job, kg: Int) -> Working {
  // The lessons and the charts keep SPEC.md's rules too.
  claim result.total_kg == loading.total_kg(job.ship)
  claim if result.rest is :leans(_) { swing.hanging(job, kg, job.ship.tip_offset()).stiffness > 0 }

  (ship, lot) = (job.ship, job.lot())
  swung = job.at_full_reach(kg)
  Working {
    kg,
    total_kg: swung.kg,
    up: metres(ship.tip_height() - lot.height.units),
    out: metres(ship.tip_offset() - lot.offset.units),
    hydrostatics: hydrostatics_of(ship, swung),
    rest: heel_of(ship, swung),
    rest_if_frozen: heel_of(Ship { ..ship, tanks: [] }, Loading { ..swung, slosh: 0 }),
    losses: ship.tanks.map(tank => (tank.name, metres(tank.slosh()) / F64(swung.kg))),
  }
}

// How far G moves when the load is moved by `distance`.
pub fn Working.shift(self, distance: F64) -> F64 { F64(@kg) * distance / F64(@total_kg) }

// Her GM with the load in its stow and her liquids frozen.
pub fn Working.solid_gm(self) -> F64 { @hydrostatics.gm() + @shift(@up) + @hydrostatics.slosh }
