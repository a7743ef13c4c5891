// The numbers behind the charts.
import ./heel { Trim, heel_of, steepest, trim_of }
import ./loading { Job }
import ./section { Point }
import ./swing

pub fn tonnes(kg: Int) -> F64 { F64(kg) / 1000.0 }

// Her heel at full reach against the tonnes lifted, up to where she no longer has an angle. She
// has her deck edge dry with `last_dry` tonnes, and not at any later point.
pub data LeanCurve { points: List<Point> = [], last_dry: F64 = 0.0 }

pub fn LeanCurve.is_shaded(self, kg: Int) -> Bool { tonnes(kg) > @last_dry }

pub fn lean_curve(job: Job, most_kg: Int) -> LeanCurve {
  // No load that makes her unstable is charted.
  claim every step in 0..result.points.size {
    swing.hanging(job, most_kg * step / 60, job.ship.tip_offset()).stiffness > 0
  }

  var curve = LeanCurve {}
  for step in 0..=60 {
    kg = most_kg * step / 60
    swung = job.loading(kg, :hanging(job.ship.tip_offset()))
    degrees = heel_of(job.ship, swung).degrees() else break
    curve.points.push(Point { x: tonnes(kg), y: degrees })
    if trim_of(job.ship, swung).freeboard(degrees) > 0.0 { curve.last_dry = tonnes(kg) }
  }

  curve
}

// Her righting lever at each whole degree.
pub fn lever_curve(trim: Trim) -> List<Point> {
  List.filled_by(steepest.to_int_clamped(0, 90) + 1, i => Point {
    x: F64(i),
    y: trim.lever(F64(i)),
  })
}

// A scale whose ends are multiples of a round step.
pub data Axis { low: F64, high: F64, step: F64 }

// The axis that takes in zero and all of `values`.
pub fn axis_over(values: [F64]) -> Axis {
  (low, high) = (min(values.min() else 0.0, 0.0), max(values.max() else 0.0, 0.0))
  least_step = max(high - low, 0.06) / 6.0
  decade = 10.0.pow(least_step.log10().floor())
  step = decade * ([1.0, 2.0, 5.0].first_where(size => size * decade >= least_step) else 10.0)
  Axis { low: (low / step).floor() * step, high: max((high / step).ceil(), 1.0) * step, step }
}

pub fn Axis.ticks(self) -> List<F64> {
  count = ((@high - @low) / @step).round().to_int_clamped(1, 10)
  List.filled_by(count + 1, i => @low + F64(i) * @step)
}

// How far along the axis a value is, from 0 to 1.
pub fn Axis.share(self, value: F64) -> F64 { (value - @low) / (@high - @low) }

pub fn Axis.places(self) -> Int {
  if @step >= 1.0 { 0 } else if @step >= 0.1 { 1 } else { 2 }
}

expect axis_over([3.0, 12.2]).ticks() == [0.0, 5.0, 10.0, 15.0]
expect axis_over([-3.0, 7.0]).ticks() == [-4.0, -2.0, 0.0, 2.0, 4.0, 6.0, 8.0]
expect axis_over([]) == Axis { low: 0.0, high: 0.01, step: 0.01 }
