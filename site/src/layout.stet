// Where things go in the picture, which looks forward from astern. Points aboard are in metres from
// the middle of the keel. Points in the world are in metres from where the centreline meets the
// sea.
import ./heel { Hydrostatics, heel_of, hydrostatics_of }
import ./loading { Job }
import ./section { Point, metres }
import ./ship { Hull, Lot }
import ./timeline { Progress, Step, hook_offset }

pub const picture_width = 900.0
pub const picture_height = 540.0

// This much at the left is kept for the readout, and is cut off on a phone.
pub const readout_width = 200.0

// The pixels to a metre, and where the world's origin is in the picture.
pub data Camera { scale: F64, origin: Point }

pub fn Camera.pixel(self, world: Point) -> Point {
  @origin.plus(world.x * @scale, -world.y * @scale)
}

// The camera fits the whole lift, and so stays still while one is played.
pub fn camera_for(job: Job) -> Camera {
  stowed = hydrostatics_of(job.ship, job.stowed())
  height = metres(job.ship.tip_height())
  left = stowed.beam / 2.0 + 0.1 * height
  right = metres(job.ship.tip_offset()) + 0.12 * height + boat_width(job) / 2.0
  below = min(stowed.draught, stowed.depth) + 0.09 * stowed.beam
  room = picture_width - readout_width
  scale = min((picture_height - 50.0) / (height + 0.09 * stowed.beam), room / (left + right))
  x = readout_width + (room + (left - right) * scale) / 2.0

  // A ship that's wide and low leaves height to spare, some of which goes to the sea.
  lowest = picture_height - 8.0 - below * scale
  highest = 42.0 + (height - min(stowed.draught, stowed.depth)) * scale
  Camera { scale, origin: Point { x, y: min(lowest, max(highest, 400.0)) } }
}

// How the ship lies: her heel, and how far up her centreline the sea comes.
pub data Pose { degrees: F64, level: F64 }

pub fn pose_of(hydrostatics: Hydrostatics, degrees: F64) -> Pose {
  is_sunk = hydrostatics.draught >= hydrostatics.depth
  Pose {
    degrees,
    level: if is_sunk { 1.15 * hydrostatics.depth } else { hydrostatics.displaced(degrees).level },
  }
}

pub fn Pose.world(self, aboard: Point) -> Point { aboard.plus(0.0, -@level).heeled(@degrees) }

pub data Extent { width: F64, height: F64 }

// Cargo has no size in the calculation, so a crate's only suggests its weight.
pub fn crate_size(kg: Int, hull: Hull) -> Extent {
  side = (F64(kg) / 1000.0).cbrt()
  Extent {
    width: min(0.52 * side, 0.335 * F64(hull.beam)),
    height: min(0.3 * side, 0.58 * F64(hull.depth)),
  }
}

pub fn stow_of(lot: Lot) -> Point { Point { x: F64(lot.offset), y: F64(lot.height) } }

pub fn tip_at(job: Job, progress: Progress) -> Point {
  Point { x: metres(hook_offset(job, progress)), y: metres(job.ship.tip_height()) }
}

pub fn boat_width(job: Job) -> F64 {
  min(0.36 * F64(job.ship.hull.beam), 1.7 * F64(job.ship.crane.reach))
}

// The boat waits where the load will come down, but never against the hull or out of the picture.
pub fn boat_at(job: Job, kg: Int) -> Point {
  (ship, loading) = (job.ship, job.at_full_reach(kg))
  degrees = (heel_of(ship, loading).degrees() else 0.0).clamp(-15.0, 15.0)
  tip = pose_of(hydrostatics_of(ship, loading), degrees).world(tip_at(job, Step.swung_out.progress))
  Point { x: max(tip.x, (F64(ship.hull.beam) + 1.1 * boat_width(job)) / 2.0), y: 0.0 }
}

// The middle of the load, in the world. Between the stow and the boat, it hangs plumb.
pub fn load_at(job: Job, kg: Int, progress: Progress, pose: Pose, boat: Point) -> Point {
  half = crate_size(kg, job.ship.hull).height / 2.0
  carried = pose.world(tip_at(job, progress)).plus(0.0, -half - 0.4 * F64(job.ship.crane.height))
  aboard_boat = boat.plus(0.0, half + 0.1 * boat_width(job))
  over_boat = aboard_boat.toward(carried, 0.15)
  share = F64((progress + 99) % 100 + 1) / 100.0
  match progress {
    0 => pose.world(stow_of(job.lot()))
    1..=100 => pose.world(stow_of(job.lot())).toward(carried, share)
    101..=200 => carried
    201..=300 => carried.toward(over_boat, share)
    else => over_boat.toward(aboard_boat, share)
  }
}

// The corners of a line or a shape, as SVG writes them.
pub fn svg_points(points: [Point]) -> Text {
  points.map(point => "{point.x.to_fixed(3)},{point.y.to_fixed(3)}").join(" ")
}
