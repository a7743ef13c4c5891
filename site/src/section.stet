// The geometry of water in a tilted rectangle. It serves both for the sea that the hull displaces
// and for the liquid in a tank. Lengths are in metres, from the middle of the rectangle's floor.

// x runs to starboard, and y runs up.
pub data Point { x: F64, y: F64 }

pub fn Point.plus(self, x: F64, y: F64) -> Point { Point { x: @x + x, y: @y + y } }

pub fn Point.toward(self, other: Point, share: F64) -> Point {
  @plus((other.x - @x) * share, (other.y - @y) * share)
}

// Where a point goes when the ship heels to starboard about the origin.
pub fn Point.heeled(self, degrees: F64) -> Point {
  (sin, cos) = (degrees.to_radians().sin(), degrees.to_radians().cos())
  Point { x: @x * cos + @y * sin, y: @y * cos - @x * sin }
}

pub fn metres(centimetres: Int) -> F64 { F64(centimetres) / 100.0 }

// A rectangle, and how deep the water in it is when it's upright.
pub data Section { width: F64, height: F64, depth: F64 }

// The water's centroid, and the height at which the line of its surface crosses the middle.
pub data Water { centre: Point, level: F64 }

pub fn Section.water(self, degrees: F64) -> Water {
  require 0.0 < @depth <= @height

  slope = degrees.abs().to_radians().tan()
  water = if 2.0 * @depth <= @height { @shallow_water(slope) } else { @deep_water(slope) }
  side = if degrees < 0.0 { -1.0 } else { 1.0 }
  Water { ..water, centre: Point { x: side * water.centre.x, y: water.centre.y } }
}

// In a rectangle that's at most half full, the water takes one of three shapes as the slope grows.
fn Section.shallow_water(self, slope: F64) -> Water {
  area = @width * @depth

  // It touches both sides.
  if slope * @width <= 2.0 * @depth {
    x = @width * @width * slope / (12.0 * @depth)
    return Water { centre: Point { x, y: (@depth + x * slope) / 2.0 }, level: @depth }
  }

  // It's a triangle in the low corner.
  if 2.0 * area * slope <= @height * @height {
    base = (2.0 * area / slope).sqrt()
    centre = Point { x: @width / 2.0 - base / 3.0, y: base * slope / 3.0 }
    return Water { centre, level: slope * (base - @width / 2.0) }
  }

  // It lies along the low side, and touches both the floor and the top.
  thickness = area / @height
  drop = @height * @height / (12.0 * thickness * slope)
  Water {
    centre: Point { x: (@width - thickness - drop / slope) / 2.0, y: @height / 2.0 - drop },
    level: @height / 2.0 - slope * (@width / 2.0 - thickness),
  }
}

// The air above deep water has the shape of shallow water, turned upside down.
fn Section.deep_water(self, slope: F64) -> Water {
  gap = @height - @depth
  if gap <= 0.0 {
    return Water { centre: Point { x: 0.0, y: @height / 2.0 }, level: @height + slope * @width }
  }

  air = Section { ..self, depth: gap }.shallow_water(slope)
  y = (@height * @height / 2.0 - gap * (@height - air.centre.y)) / @depth
  Water { centre: Point { x: air.centre.x * gap / @depth, y }, level: @height - air.level }
}

// The corners of the water, for drawing.
pub fn Section.outline(self, degrees: F64) -> List<Point> {
  (level, slope) = (@water(degrees).level, degrees.to_radians().tan())
  half = @width / 2.0
  var bends: List<F64> = [-half, half]
  if slope != 0.0 { bends.extend([-level / slope, (@height - level) / slope]) }

  surface = bends
    .map(x => x.clamp(-half, half))
    .sorted()
    .map(x => { Point { x, y: (level + slope * x).clamp(0.0, @height) } })

  surface + [Point { x: half, y: 0.0 }, Point { x: -half, y: 0.0 }]
}
