// Finds the angle at which the ship comes to rest, by where her buoyancy balances her weight. It
// goes by the true shape of the box under water, so it stays right after her deck edge has gone in.
import ./loading { Loading }
import ./section { Point, Section }
import ./ship { Ship, Tank, sea_density }
import ./stability { condition_of, floats, stiffness }

// A ship that hasn't come to rest by this many degrees counts as capsized.
pub const steepest = 60.0

// No limit is steeper than this, so it's as far as the solver's formula has to be matched.
const steepest_limit = 20.0

// The angle is in degrees, and is positive to starboard. Only a ship that's stable has one.
pub type Heel = leans(degrees: F64) | unstable | capsizes | sinks

pub fn Heel.degrees(self) -> F64? {
  if self is :leans(degrees) { degrees } else { none }
}

// How she floats with one loading, in metres. `gravity` is where the weight acts in effect when
// she's upright, so it has been raised by `slosh`, the loss to slack tanks.
pub data Hydrostatics {
  beam: F64,
  depth: F64,
  draught: F64,
  gravity: Point,
  slosh: F64,
  liquids: List<SlackLiquid>,
}

// One bay of a slack tank, and that whole tank's share of her weight.
pub data SlackLiquid { bay: Section, share: F64 }

pub fn bay_of(tank: Tank) -> Section {
  (height, share) = (F64(tank.height), tank.share())
  Section {
    width: F64(tank.width) / F64(tank.bays),
    height,
    depth: height * (F64(share.part) / F64(share.whole)),
  }
}

fn slack_liquid(tank: Tank, total_kg: F64) -> SlackLiquid {
  bay = bay_of(tank)
  volume = F64(tank.length) * F64(tank.width) * bay.depth
  SlackLiquid { bay, share: volume * F64(tank.liquid.density) / total_kg }
}

// The rise of G that would heel her as much as this liquid does by running level.
fn SlackLiquid.rise(self, degrees: F64) -> F64 {
  run = @bay.water(degrees).centre.plus(0.0, -@bay.depth / 2.0)
  @share * run.heeled(degrees).x / degrees.to_radians().sin()
}

pub fn hydrostatics_of(ship: Ship, loading: Loading) -> Hydrostatics {
  (hull, kg) = (ship.hull, F64(loading.kg))
  Hydrostatics {
    beam: F64(hull.beam),
    depth: F64(hull.depth),
    draught: kg / (F64(sea_density) * F64(hull.length) * F64(hull.beam)),
    gravity: Point {
      x: F64(loading.moment_across) / kg / 100.0,
      y: F64(loading.moment_up + loading.slosh) / kg / 100.0,
    },
    slosh: F64(loading.slosh) / kg / 100.0,
    liquids: ship.tanks.filter(tank => tank.is_slack()).map(tank => slack_liquid(tank, kg)),
  }
}

pub fn Hydrostatics.kb(self) -> F64 { @draught / 2.0 }
pub fn Hydrostatics.bm(self) -> F64 { @beam * @beam / (12.0 * @draught) }
pub fn Hydrostatics.km(self) -> F64 { @kb() + @bm() }
pub fn Hydrostatics.gm(self) -> F64 { @km() - @gravity.y }

pub fn Hydrostatics.displaced(self, degrees: F64) -> section.Water {
  Section { width: @beam, height: @depth, depth: min(@draught, @depth) }.water(degrees)
}

// How far up her low side the deck edge is from the sea. It's negative once that's under water.
pub fn Hydrostatics.freeboard(self, degrees: F64) -> F64 {
  @depth - @displaced(degrees).level - @beam / 2.0 * degrees.abs().to_radians().tan()
}

// 1 if she leans to starboard or is upright, and -1 if she leans to port.
pub fn Hydrostatics.side(self) -> F64 {
  if @gravity.x < 0.0 { -1.0 } else { 1.0 }
}

// Where her weight acts in effect when she's heeled, which is never lower than level liquid would
// put it. Within any limit it's where the solver has it, as if no tank had a top or a floor for its
// liquid to meet. That would soon overstate the loss, so beyond there the liquids' own shapes
// count.
pub fn Hydrostatics.gravity_at(self, degrees: F64) -> Point {
  slope = min(degrees.abs(), steepest_limit).to_radians().tan()
  var loss = @slosh * (1.0 + slope * slope / 2.0)
  if degrees.abs() > steepest_limit {
    loss = max(loss, @liquids.sum(liquid => liquid.rise(degrees)))
  }

  @gravity.plus(0.0, loss - @slosh)
}

// GZ, the lever by which buoyancy turns her back when she's `degrees` over toward her low side.
pub fn Hydrostatics.lever(self, degrees: F64) -> F64 {
  gravity = @gravity_at(degrees)
  @displaced(degrees).centre.plus(-gravity.x.abs(), -gravity.y).heeled(degrees).x
}

// The angle at which her deck edge goes under.
pub fn Hydrostatics.deck_edge_angle(self) -> F64 {
  first_where(0.0, 89.0, degrees => @freeboard(degrees) <= 0.0)
}

// Narrows down on the angle at which a test that fails at `low` and passes at `high` changes.
fn first_where(low: F64, high: F64, passes: fn(F64) -> Bool) -> F64 {
  var below = low, above = high
  for _ in 0..40 {
    middle = (below + above) / 2.0
    if passes(middle) { above = middle } else { below = middle }
  }

  above
}

fn Hydrostatics.resting_angle(self) -> F64? {
  if @gravity.x == 0.0 { return 0.0 }

  // The lever can't change sign twice while the wall-sided formula holds and has yet to peak. After
  // that it can, so the search goes on in small steps.
  var slope = 2.0 * min(@draught, @depth - @draught) / @beam
  if @slosh > @bm() {
    slope = min(slope, (max(@gm(), 0.0) / (1.5 * (@slosh - @bm()))).sqrt())
  }

  var low = 0.0, high = min(slope.atan().to_degrees(), steepest_limit)
  while @lever(high) < 0.0 {
    if high >= steepest { return none }
    (low, high) = (high, min(high + 0.25, steepest))
  }

  @side() * first_where(low, high, degrees => @lever(degrees) >= 0.0)
}

pub fn heel_of(ship: Ship, loading: Loading) -> Heel {
  // An unstable ship never gets an angle, and a stable one is never called unstable.
  claim (result is :sinks) == not floats(ship.hull, loading.kg)
  claim (result is :unstable)
    == (floats(ship.hull, loading.kg) and condition_of(ship.hull, loading).stiffness <= 0)
  claim if result is :leans(_) { condition_of(ship.hull, loading).stiffness > 0 }

  if not floats(ship.hull, loading.kg) { return :sinks }
  if stiffness(ship.hull, loading) <= 0 { return :unstable }
  if hydrostatics_of(ship, loading).resting_angle() is some(degrees) {
    :leans(degrees)
  } else {
    :capsizes
  }
}
