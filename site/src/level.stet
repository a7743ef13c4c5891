// Shows that the solver's formula covers liquid that runs level, as it's drawn, even once it has
// met its tank's top or floor. Only proofs use this file.
import ./loading { total_slosh }
import ./ship { Ship, Tank }
import ./stability { Condition, has_freeboard, has_wet_bilge, is_held_at, keeps_deck_dry }
import ./stability { Limits, is_all_but_within, million, resistance, waterplane_moment }

// How a level liquid lies across a heeled bay, in any unit of width. From the high side, the floor
// is `dry`, then the surface is `open` and slopes with her heel, and then the bay is `brimming`.
pub data Surface { dry: u32, open: u32, brimming: u32 } where open > 0

spec fn Surface.width(self) -> Int { Int(@dry) + @open + @brimming }

// The liquid's moment across the bay, in free surface moments × t ÷ width³.
spec fn Surface.run_across(self) -> Int {
  (dry, open, brimming) = (Int(@dry), Int(@open), Int(@brimming))
  open * (open * open + 3 * open * (dry + brimming) + 6 * dry * brimming)
}

// What its moment about the floor has gained, in free surface moments × (t² ÷ 2) ÷ width⁴.
spec fn Surface.run_up(self) -> Int {
  (dry, open, brimming) = (Int(@dry), Int(@open), Int(@brimming))
  open * open * (open * open + 4 * open * (dry + brimming) + 12 * dry * brimming)
}

pub data HeeledTank { tank: Tank, surface: Surface }

// The heeling moment that the liquid adds by running, in the units of `resistance`, rounded up.
spec fn HeeledTank.pull(self, slope: Int) -> Int {
  width = @surface.width()
  across = 2 * million * million * slope * @surface.run_across() * width
  up = slope * slope * slope * @surface.run_up()
  (@tank.slosh() * (across + up)).ceil_div(width * width * width * width)
}

// With her liquids frozen she'd resist enough at `slope` to hold both her weights and their pull.
spec fn is_held_with(ship: Ship, condition: Condition, tanks: [HeeledTank], slope: Int) -> Bool {
  2 * million * million * million * max(condition.heeling, -condition.heeling)
      + tanks.sum(heeled => heeled.pull(slope))
    <= resistance(condition.stiffness + condition.slosh, waterplane_moment(ship.hull), slope)
}

spec fn is_held_however_it_lies(ship: Ship, condition: Condition, slope: Int) -> Bool {
  every tanks: List<HeeledTank> {
    if tanks.map(heeled => heeled.tank) == ship.tanks {
      is_held_with(ship, condition, tanks, slope)
    }
  }
}

// With the liquid in every tank level, she rests with her deck edge at least a centimetre clear.
pub spec fn stays_dry_as_drawn(ship: Ship, condition: Condition) -> Bool {
  any slope in 0..=million {
    is_held_however_it_lies(ship, condition, slope)
      and has_freeboard(ship.hull, condition.kg, slope, 1)
      and has_wet_bilge(ship.hull, condition.kg, slope)
  }
}

// The same, for the moments that `is_all_but_within` covers: her deck edge is above the sea.
pub spec fn stays_above_the_sea(ship: Ship, condition: Condition) -> Bool {
  condition.stiffness > 0 and any slope in 0..=million {
    is_held_however_it_lies(ship, condition, slope)
      and has_freeboard(ship.hull, condition.kg, slope + 1, 0)
      and has_wet_bilge(ship.hull, condition.kg, slope - 1)
  }
}

pub proof fn the_formula_covers_level_liquid(ship: Ship, condition: Condition) {
  about stays_dry_as_drawn

  require keeps_deck_dry(ship.hull, condition), condition.slosh == total_slosh(ship)

  claim stays_dry_as_drawn(ship, condition)

  level_liquid_is_held_too(ship, condition)
}

pub proof fn any_limits_keep_her_above_the_sea(ship: Ship, condition: Condition, limits: Limits) {
  require is_all_but_within(ship.hull, condition, limits), condition.kg > 0
  require condition.slosh == total_slosh(ship)
  claim stays_above_the_sea(ship, condition)

  level_liquid_is_held_too(ship, condition)
}

proof fn level_liquid_is_held_too(ship: Ship, condition: Condition) {
  require condition.slosh == total_slosh(ship)
  claim every slope in 0..=million {
    if is_held_at(ship.hull, condition, slope) { is_held_however_it_lies(ship, condition, slope) }
  }

  prove every slope in 0..=million {
    if is_held_at(ship.hull, condition, slope) { is_held_however_it_lies(ship, condition, slope) }
  } by {
    prove every tanks: List<HeeledTank> {
      if tanks.map(heeled => heeled.tank) == ship.tanks {
        is_held_with(ship, condition, tanks, slope)
      }
    } by {
      all_pull_no_more(tanks, slope)
    }
  }
}

proof fn all_pull_no_more(tanks: [HeeledTank], slope: Int) {
  require slope >= 0

  spec slosh = tanks.map(heeled => heeled.tank).sum(tank => tank.slosh())
  claim tanks.sum(heeled => heeled.pull(slope)) <= resistance(slosh, slosh, slope)

  if tanks.last() is some(last) {
    all_pull_no_more(tanks[..tanks.size - 1], slope)
    pulls_no_more(last, slope)
  }
}

// No liquid pulls harder than one whose surface is open from side to side.
proof fn pulls_no_more(heeled: HeeledTank, slope: Int) {
  require slope >= 0
  claim heeled.pull(slope) <= resistance(heeled.tank.slosh(), heeled.tank.slosh(), slope)

  (surface, width) = (heeled.surface, heeled.surface.width())
  prove surface.run_across() <= width * width * width
  prove surface.run_up() <= width * width * width * width
  a_share_is_no_more(
    heeled.tank.slosh(),
    2 * million * million * slope * surface.run_across() * width
      + slope * slope * slope * surface.run_up(),
    width * width * width * width,
    resistance(1, 1, slope),
  )
}

proof fn a_share_is_no_more(slosh: Int, part: Int, whole: Int, most: Int) {
  require slosh >= 0, whole > 0, part <= most * whole
  claim (slosh * part).ceil_div(whole) <= slosh * most

  mul_monotonic(part, most * whole, slosh)
}
