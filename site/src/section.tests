type Tenths = Int where 1 <= it <= 300
type Share = Int where 1 <= it <= 100
type Angle = Int where -80 <= it <= 80

// The area and the centroid of any clockwise polygon, by the shoelace formula.
fn measure(corners: [Point]) -> (F64, Point) {
  var area = 0.0, moment = Point { x: 0.0, y: 0.0 }
  for i, a in corners {
    b = corners[(i + 1) % corners.size]
    triangle = (b.x * a.y - a.x * b.y) / 2.0
    area += triangle
    moment = moment.plus(triangle * (a.x + b.x) / 3.0, triangle * (a.y + b.y) / 3.0)
  }

  (area, Point { x: moment.x / area, y: moment.y / area })
}

test "tilted water keeps its area, and its centre is its outline's" (
  width: Tenths,
  height: Tenths,
  percent: Share,
  degrees: Angle,
) {
  section = Section {
    width: F64(width) / 10.0,
    height: F64(height) / 10.0,
    depth: F64(height) / 10.0 * (F64(percent) / 100.0),
  }

  (area, centre) = measure(section.outline(F64(degrees)))
  water = section.water(F64(degrees))
  expect area.is_near(section.width * section.depth, 1e-7)
  expect centre.x.is_near(water.centre.x, 1e-6) and centre.y.is_near(water.centre.y, 1e-6)
}

test "a half-full square at 45° holds a triangle on its low side" {
  side = each(1.0, -1.0)
  water = Section { width: 6.0, height: 6.0, depth: 3.0 }.water(45.0 * side)
  expect water.centre.x.is_near(side, 1e-9) and water.centre.y.is_near(2.0, 1e-9)
}

test "heeling to starboard lowers the starboard side and swings the masthead over it" {
  expect Point { x: 2.0, y: 0.0 }.heeled(30.0).y.is_near(-1.0, 1e-9)
  expect Point { x: 0.0, y: 2.0 }.heeled(30.0).x.is_near(1.0, 1e-9)
}
