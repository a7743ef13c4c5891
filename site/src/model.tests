// A slow model of the ship, with the liquid in every bay level. It clips outlines as polygons, and
// shares no formula with the solver or with heel.stet. Lengths are in metres.
import ./loading { Job, Place }
import ./ship { Tank }

// x runs to starboard, and y runs up.
data Spot { x: F64, y: F64 }

// How far a spot aboard is toward starboard, and how high it is, once she has heeled.
fn Spot.across(self, radians: F64) -> F64 { @x * radians.cos() + @y * radians.sin() }
fn Spot.above(self, radians: F64) -> F64 { @y * radians.cos() - @x * radians.sin() }

fn corners_of(width: F64, height: F64) -> List<Spot> {
  [(-0.5, 0.0), (0.5, 0.0), (0.5, 1.0), (-0.5, 1.0)].map(((x, y)) => Spot {
    x: x * width,
    y: y * height,
  })
}

// The area and the centroid of the part of an outline that's below `level`.
fn part_below(corners: [Spot], radians: F64, level: F64) -> (F64, Spot) {
  var wet = List<Spot>()
  for i, a in corners {
    b = corners[(i + 1) % corners.size]
    (over_a, over_b) = (a.above(radians) - level, b.above(radians) - level)
    if over_a <= 0.0 { wet.push(a) }
    if (over_a <= 0.0) != (over_b <= 0.0) {
      share = over_a / (over_a - over_b)
      wet.push(Spot { x: a.x + (b.x - a.x) * share, y: a.y + (b.y - a.y) * share })
    }
  }

  var area = 0.0, x = 0.0, y = 0.0
  for i, a in wet {
    b = wet[(i + 1) % wet.size]
    triangle = (a.x * b.y - b.x * a.y) / 2.0
    area += triangle
    x += triangle * (a.x + b.x) / 3.0
    y += triangle * (a.y + b.y) / 3.0
  }

  (area, Spot { x: x / area, y: y / area })
}

// The level and the centroid of `area` of water in a tilted box.
fn pour(width: F64, height: F64, area: F64, radians: F64) -> (F64, Spot) {
  corners = corners_of(width, height)
  var low = -width, high = width + height
  for _ in 0..48 {
    middle = (low + high) / 2.0
    if part_below(corners, radians, middle).0 < area { low = middle } else { high = middle }
  }

  (high, part_below(corners, radians, high).1)
}

// The moment about the keel of a tank's liquid, in kilogram-metres. Its weight is counted in whole
// kilograms, as the spec asks, and how far it runs is exact.
fn liquid_moment(tank: Tank, radians: F64) -> F64 {
  (part, whole) = if tank.pumped is some(share) {
    (share.part, share.whole)
  } else {
    (tank.fill, 100)
  }

  depth = F64(tank.height) * F64(part) / F64(whole)
  upright = Spot { x: F64(tank.offset), y: F64(tank.floor) + depth / 2.0 }
  if part == 0 or part == whole { return F64(tank.kg()) * upright.across(radians) }

  bay = F64(tank.width) / F64(tank.bays)
  (_, centre) = pour(bay, F64(tank.height), bay * depth, radians)
  run = Spot { x: centre.x, y: centre.y - depth / 2.0 }
  exact_kg = F64(tank.liquid.density) * F64(tank.length) * F64(tank.width) * depth
  F64(tank.kg()) * upright.across(radians) + exact_kg * run.across(radians)
}

// `lever` is how far to starboard of her weight her buoyancy acts. With the crane swung right out,
// `hook_past_bilge` is how far outside her starboard bilge a plumb line from the tip falls, and
// `tip_above_sea` is measured parallel to her side.
pub data Attitude {
  degrees: F64,
  lever: F64,
  freeboard: F64,
  hook_past_bilge: F64,
  tip_above_sea: F64,
}

// How she lies when she's held `degrees` to starboard, with `kg` of the chosen lot at `place`.
pub fn held_at(job: Job, kg: Int, place: Place, degrees: F64) -> Attitude {
  (hull, radians) = (job.ship.hull, degrees.to_radians())
  var solids: List<(Int, Spot)> = [(hull.kg, Spot { x: 0.0, y: F64(hull.centre) })]
  for i, lot in job.ship.lots {
    left = if i == job.chosen and place is not :stowed { lot.kg - kg } else { lot.kg }
    solids.push((left, Spot { x: F64(lot.offset), y: F64(lot.height) }))
  }

  if place is :hanging(hook) {
    solids.push((kg, Spot { x: F64(hook) / 100.0, y: F64(hull.depth + job.ship.crane.height) }))
  }

  total = F64(solids.sum(solid => solid.0) + job.ship.tanks.sum(tank => tank.kg()))
  moment = solids.sum(solid => F64(solid.0) * solid.1.across(radians))
    + job.ship.tanks.sum(tank => liquid_moment(tank, radians))

  (beam, depth) = (F64(hull.beam), F64(hull.depth))
  (sea, buoyancy) = pour(beam, depth, total / 1025.0 / F64(hull.length), radians)
  edge = Spot { x: if degrees < 0.0 { -beam / 2.0 } else { beam / 2.0 }, y: depth }
  tip = Spot { x: beam / 2.0 + F64(job.ship.crane.reach), y: depth + F64(job.ship.crane.height) }
  Attitude {
    degrees,
    lever: buoyancy.across(radians) - moment / total,
    freeboard: (edge.above(radians) - sea) / radians.cos(),
    hook_past_bilge: tip.across(radians) - Spot { x: beam / 2.0, y: 0.0 }.across(radians),
    tip_above_sea: (tip.above(radians) - sea) / radians.cos(),
  }
}

// Lets her go from upright, and finds where she stops. That's none if it's past 60°.
pub fn at_rest(job: Job, kg: Int, place: Place) -> Attitude? {
  // A ship with little in reserve may be held over less than a degree.
  if search(job, kg, place, 1.0) is some(rest) { rest } else { search(job, kg, place, 0.01) }
}

// Where she rests at full reach, once the boat has `taken` some of a lift of `kg`.
pub fn at_handover(job: Job, kg: Int, taken: Int) -> Attitude? {
  var lighter = job
  lighter.ship.lots[job.chosen].kg -= taken
  at_rest(lighter, kg - taken, :hanging(job.ship.tip_offset()))
}

fn search(job: Job, kg: Int, place: Place, step: F64) -> Attitude? {
  upright = held_at(job, kg, place, 0.0)
  if upright.lever.abs() < 1e-10 { return upright }
  side = -upright.lever.sign()
  var high = step
  while side * held_at(job, kg, place, side * high).lever < 0.0 {
    if high >= 60.0 { return none }
    high += step
  }

  var low = high - step
  for _ in 0..24 {
    middle = (low + high) / 2.0
    is_held = side * held_at(job, kg, place, side * middle).lever >= 0.0
    if is_held { high = middle } else { low = middle }
  }

  held_at(job, kg, place, side * high)
}
