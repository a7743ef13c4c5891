import ./samples { coaster, hull, tank }

test "a tank's liquid has a weight and a height" {
  expect (tank.kg(), tank.centre()) == (20_000, 25)
  wing = Tank { ..tank, liquid: :diesel, fill: 30, height: 2, floor: 1.5 }
  expect (wing.kg(), wing.centre()) == (20_400, 180)
}

test "a cubic metre of each liquid weighs what the tables say" {
  cube = Tank { ..tank, fill: 100, length: 1, width: 1, height: 1 }
  expect Liquid.all.map(liquid => Tank { ..cube, liquid }.kg()) == [1025, 1000, 920, 850]
  expect sea_density == Liquid.sea_water.density
}

// The claims count in centimetres and hundredths, so this checks their units.
test "any tank's figures are those of the formulas in metres" (drawn: Tank) {
  any_tank = Tank { ..drawn, pumped: none }
  (length, bays) = (F64(any_tank.length), F64(any_tank.bays))
  (bay, depth) = (F64(any_tank.width) / bays, F64(any_tank.height) * F64(any_tank.fill) / 100.0)
  density = F64(any_tank.liquid.density)
  expect F64(any_tank.kg()).is_near(density * length * bays * bay * depth, 0.5001)
  expect -1e-9 < F64(any_tank.centre()) / 100.0 - (F64(any_tank.floor) + depth / 2.0) < 0.01
  free_surface = bays * density * length * bay * bay * bay / 12.0
  if 0 < any_tank.fill < 100 {
    expect -1e-4 < F64(any_tank.slosh()) / 100.0 - free_surface < 0.0101
  }
}

test "any tank can hold any whole weight, and its liquid is as deep as that makes it" (
  any_tank: Tank,
  dice: u32,
) {
  capacity = any_tank.capacity()
  expect capacity == Tank { ..any_tank, fill: 100, pumped: none }.kg()
  kg = each(0, 1, Int(dice) % capacity, capacity - 1, capacity)
  held = any_tank.holding(kg)
  expect held.kg() == kg and (held.slosh() > 0) == (0 < kg < capacity)
  depth = F64(held.height) * F64(kg) / F64(capacity)
  expect -1e-9 < F64(held.centre()) / 100.0 - (F64(held.floor) + depth / 2.0) < 0.01
}

test "a tank shows the nearest percent, but never 0 or 100 while it's slack" {
  weights = [0, 1, 599, 600, 20_199, 20_200, 39_999, 40_000]
  expect weights.map(kg => Int(tank.holding(kg).percent())) == [0, 1, 1, 2, 50, 51, 99, 100]
}

test "a pumped tank keeps its share when its size or liquid changes, until its slider moves" {
  var held = tank.holding(12_345)
  expect Tank { ..held, length: 10 }.kg() == 24_690
    and Tank { ..held, liquid: :diesel }.kg() == 10_493
  expect Tank { ..tank.holding(40_000), height: 3 }.slosh() == 0
  held.fill_to(31)
  expect held == Tank { ..tank, fill: 31 }
}

test "a slack tank sloshes just as much however little is in it" {
  expect tank.slosh() == 21_333_334
  expect Tank { ..tank, fill: 1 }.slosh() == 21_333_334
  expect Tank { ..tank, fill: 0 }.slosh() == 0
  expect Tank { ..tank, fill: 100 }.slosh() == 0
  expect Tank { ..tank, liquid: :diesel }.slosh() == 18_133_334
}

test "a wall down the middle of a tank leaves a quarter of its slosh" {
  expect Tank { ..tank, bays: 2 }.slosh() == 5_333_334
}

test "the crane's tip is measured from the keel and the centreline" {
  expect (coaster.tip_height(), coaster.tip_offset()) == (1200, 1000)
  expect Ship { ..coaster, hull: Hull { ..hull, beam: 10.01 } }.tip_offset() == 1001
}

test "a tank fits if it's inside the hull every way" {
  expect Tank { ..tank, offset: -1, floor: 3, length: 40 }.fits(hull)
  expect not Tank { ..tank, offset: -1.01 }.fits(hull)
  expect not Tank { ..tank, floor: 3.01 }.fits(hull)
  expect not Tank { ..tank, length: 40.01 }.fits(hull)
}

test "a lot fits if its centre is between the ship's sides" {
  expect Lot { ..coaster.lots[0], offset: -5 }.fits(hull)
  expect not Lot { ..coaster.lots[0], offset: -5.01 }.fits(hull)
}

test "an order is at most what's aboard, and any order for a piece is all of it" {
  (loose, orders) = (coaster.lots[1], [0, 1, 100_000, 100_001])
  piece = Lot { ..loose, is_one_piece: true }
  expect orders.map(kg => Int(Lot { ..loose, ordered_kg: kg }.to_go())) == [0, 1, 100_000, 100_000]
  expect orders.map(kg => Int(Lot { ..piece, ordered_kg: kg }.to_go()))
    == [0, 100_000, 100_000, 100_000]
}
