import ./samples { coaster, hull, tank }

test "a tank's liquid has a weight and a height" {
  expect (tank.kg(), tank.centre()) == (20_000, 25)
  wing = Tank { ..tank, liquid: :diesel, fill: 30, height: 2, floor: 1.5 }
  expect (wing.kg(), wing.centre()) == (20_400, 180)
}

test "a slack tank sloshes just as much however little is in it" {
  expect tank.slosh() == 21_333_334
  expect Tank { ..tank, fill: 1 }.slosh() == 21_333_334
  expect Tank { ..tank, fill: 0 }.slosh() == 0
  expect Tank { ..tank, fill: 100 }.slosh() == 0
  expect Tank { ..tank, liquid: :diesel }.slosh() == 18_133_334
}

test "a wall down the middle of a tank leaves a quarter of its slosh" {
  expect Tank { ..tank, bays: 2 }.slosh() == 5_333_334
}

test "the crane's tip is measured from the keel and the centreline" {
  expect (coaster.tip_height(), coaster.tip_offset()) == (1200, 1000)
}

test "a tank fits if it's inside the hull every way" {
  expect Tank { ..tank, offset: -1, floor: 3, length: 40 }.fits(hull)
  expect not Tank { ..tank, offset: -1.01 }.fits(hull)
  expect not Tank { ..tank, floor: 3.01 }.fits(hull)
  expect not Tank { ..tank, length: 40.01 }.fits(hull)
}

test "a lot fits if its centre is between the ship's sides" {
  expect Lot { ..coaster.lots[0], offset: -5 }.fits(hull)
  expect not Lot { ..coaster.lots[0], offset: -5.01 }.fits(hull)
}
