// The numbers behind the charts.
import ./heel { Heel, Hydrostatics, heel_of, steepest, hydrostatics_of }
import ./loading { Job }
import ./section { Point }
import ./swing

pub fn tonnes(kg: Int) -> F64 { F64(kg) / 1000.0 }

pub data Lean { kg: Int, degrees: F64 }

// The loads from `least` to `most` kilograms, inclusive.
pub data Loads { least: Int, most: Int }

// Her heel at full reach against the load, for as long as she has an angle. A ship that lists to
// port may need some load to bring her deck edge out, so the `dry` loads needn't start from 0.
pub data LeanCurve { leans: List<Lean>, dry: Loads? }

pub fn lean_curve(job: Job, most_kg: Int) -> LeanCurve {
  // No load that makes her unstable is charted.
  claim every lean in result.leans {
    swing.hanging(job, lean.kg, job.ship.tip_offset()).stiffness > 0
  }

  last_kg = furthest(0, most_kg, kg => heel_with(job, kg) is :leans(_))
  var leans = List<Lean>()
  for step in 0..=60 {
    kg = last_kg * step / 60
    degrees = heel_with(job, kg).degrees() else break
    leans.push(Lean { kg, degrees })
  }

  dry = leans.first_where(lean => is_dry_with(job, lean.kg)).map(first => Loads {
    least: furthest(first.kg, 0, kg => is_dry_with(job, kg)),
    most: furthest(first.kg, last_kg, kg => is_dry_with(job, kg)),
  })

  LeanCurve { leans, dry }
}

fn heel_with(job: Job, kg: Int) -> Heel { heel_of(job.ship, job.at_full_reach(kg)) }

fn is_dry_with(job: Job, kg: Int) -> Bool {
  degrees = heel_with(job, kg).degrees() else return false
  hydrostatics_of(job.ship, job.at_full_reach(kg)).freeboard(degrees) > 0.0
}

// How far the load can go from `from` toward `to`, up or down, before it stops passing a test.
fn furthest(from: Int, to: Int, passes: fn(Int) -> Bool) -> Int {
  if passes(to) { return to }
  var passed = from, failed = to
  while (failed - passed).abs() > 1 {
    middle = (passed + failed) / 2
    if passes(middle) { passed = middle } else { failed = middle }
  }

  passed
}

// Her righting lever at each whole degree.
pub fn lever_curve(hydrostatics: Hydrostatics) -> List<Point> {
  List.filled_by(steepest.to_int_clamped(0, 90) + 1, i => Point {
    x: F64(i),
    y: hydrostatics.lever(F64(i)),
  })
}

// A scale whose ends are multiples of a round step.
pub data Axis { low: F64, high: F64, step: F64 }

// The axis that takes in zero and all of `values`.
pub fn axis_over(values: [F64]) -> Axis {
  (low, high) = (min(values.min() else 0.0, 0.0), max(values.max() else 0.0, 0.0))
  least_step = max(high - low, 0.06) / 6.0
  decade = 10.0.pow(least_step.log10().floor())
  step = decade * ([1.0, 2.0, 5.0].first_where(size => size * decade >= least_step) else 10.0)
  Axis { low: (low / step).floor() * step, high: max((high / step).ceil(), 1.0) * step, step }
}

pub fn Axis.ticks(self) -> List<F64> {
  count = ((@high - @low) / @step).round().to_int_clamped(1, 10)
  List.filled_by(count + 1, i => @low + F64(i) * @step)
}

// How far along the axis a value is, from 0 to 1.
pub fn Axis.share(self, value: F64) -> F64 { (value - @low) / (@high - @low) }

pub fn Axis.places(self) -> Int {
  if @step >= 1.0 { 0 } else if @step >= 0.1 { 1 } else { 2 }
}

expect axis_over([3.0, 12.2]).ticks() == [0.0, 5.0, 10.0, 15.0]
expect axis_over([-3.0, 7.0]).ticks() == [-4.0, -2.0, 0.0, 2.0, 4.0, 6.0, 8.0]
expect axis_over([]) == Axis { low: 0.0, high: 0.01, step: 0.01 }
