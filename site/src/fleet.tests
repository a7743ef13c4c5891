// Makes ships that a trainee might enter. Those that Stet generates mostly sink or are unstable.
import random
import ./loading { Job }
import ./pump { Pump }
import ./ship { Crane, Hull, Liquid, Lot, Metres, Ship, Tank }
import ./situation { Situation }
import ./solver { heaviest_lift }
import ./stability { HeelLimit, Limits, stiffness }

// A number from `low` to `high`, inclusive.
fn between(edit dice: random.Rng, low: Int, high: Int) -> Int { low + dice.below(high - low + 1) }

fn metres(edit dice: random.Rng, low_cm: Int, high_cm: Int) -> Metres {
  Metres.units(between(edit dice, low_cm, high_cm))
}

// Most of these float upright enough to lift something, and have wide slack tanks.
pub fn likely_situation(seed: u32) -> Situation {
  var dice = random.new(seed)
  (length, beam) = (between(edit dice, 2500, 6000), between(edit dice, 700, 1400))
  depth = between(edit dice, beam / 4, beam / 2)

  // What she'd displace with her deck level with the sea.
  full_kg = length * beam * depth / 1000
  hull = Hull {
    length: Metres.units(length),
    beam: Metres.units(beam),
    depth: Metres.units(depth),
    kg: between(edit dice, full_kg / 10, full_kg / 4),
    centre: metres(edit dice, depth / 4, depth * 3 / 4),
  }

  // The second lot roughly balances the first.
  (kg, offset) = (between(edit dice, full_kg / 50, full_kg / 4), between(edit dice, -300, 300))
  lots: List<Lot> = [
    Lot {
      name: "Copra",
      kg,
      height: metres(edit dice, 0, depth + 150),
      offset: Metres.units(offset),
    },
    Lot {
      name: "Rice",
      kg,
      height: metres(edit dice, 0, depth),
      offset: metres(edit dice, -offset - 40, -offset + 40),
    },
  ]

  var tanks = List<Tank>()
  for i in 0..between(edit dice, 0, 3) {
    tanks.push(Tank {
      name: "Tank {i + 1}",
      liquid: Liquid.all[dice.below(Liquid.all.size)],
      fill: between(edit dice, -5, 105).clamp(0, 100),
      length: metres(edit dice, 300, length / 2),
      width: metres(edit dice, beam / 3, beam - 20),
      height: metres(edit dice, 50, depth * 3 / 4),
      floor: metres(edit dice, 0, depth / 4),
      offset: metres(edit dice, -10, 10),
      bays: max(between(edit dice, -3, 4), 1),
    })
  }

  crane = Crane {
    reach: metres(edit dice, 100, 600),
    height: metres(edit dice, 160, 900),
    rating: between(edit dice, 20_000, 200_000),
  }

  var job = Job { ship: Ship { hull, crane, lots, tanks }, chosen: dice.below(2) }

  // One in four is made top heavy, so that a lift may take away all her GM.
  if seed % 4 == 0 {
    spare = stiffness(hull, job.stowed()) - between(edit dice, -10, 40) * job.stowed().kg
    job.ship.hull.centre = Metres.units((hull.centre.units + spare / hull.kg).clamp(0, 4000))
  }

  Situation {
    job,
    limits: Limits {
      heel: HeelLimit.units(min(between(edit dice, 20, 250), 200)),
      freeboard: metres(edit dice, 1, 30),
      gm: metres(edit dice, 1, 30),
    },
    asked_kg: between(edit dice, 0, 60_000),
  }
}

// The same ships, with a crane that's long and low or tall and short, a list to port that lifting
// may cure or landing may worsen, and a lot that may be outside the hull.
pub fn cramped_situation(seed: u32) -> Situation {
  var situation = likely_situation(seed), dice = random.new(seed)
  edit ship = situation.job.ship
  if dice.below(2) == 0 {
    ship.crane.reach = metres(edit dice, 1000, 2500)
    ship.crane.height = metres(edit dice, 100, 300)
  } else {
    ship.crane.reach = metres(edit dice, 100, 150)
    ship.crane.height = metres(edit dice, 600, 2500)
  }

  offset = between(edit dice, 0, ship.hull.beam.units * 6 / 10)
  ship.lots[0].offset = Metres.units(offset)
  ship.lots[1].offset = metres(edit dice, -offset - 100, -offset)
  situation.job.chosen = 0
  situation
}

// The same ships, with an order of a few boats from each lot, and two wing tanks for the pump.
pub fn ordered_situation(seed: u32) -> Situation {
  var situation = likely_situation(seed), dice = random.new(seed)
  situation.limits.heel = HeelLimit.units(between(edit dice, 20, 80))
  situation.boat_kg =
    max(heaviest_lift(situation.job, situation.limits).kg * between(edit dice, 5, 11) / 10, 100)
  edit ship = situation.job.ship
  for side in [-1, 1] {
    ship.tanks.insert(0, Tank {
      name: "Wing {side}",
      liquid: :sea_water,
      fill: between(edit dice, -10, 110).clamp(0, 100),
      length: metres(edit dice, 500, 1500),
      width: 1,
      height: metres(edit dice, 100, 300),
      floor: metres(edit dice, 0, 50),
      offset: Metres.units(side * (ship.hull.beam.units / 2 - 50)),
    })
  }

  ship.lots.push(Lot {
    ..ship.lots[0],
    name: "Engine",
    kg: situation.boat_kg + 500,
    is_one_piece: true,
  })

  for edit lot in ship.lots {
    lot.ordered_kg = situation.boat_kg * between(edit dice, 0, 30) / 2
  }

  situation.pump = if dice.below(2) == 0 {
    Pump { from: 0, to: 1 }
  } else {
    Pump { from: 1, to: 0 }
  }

  situation
}

// The same calls, with most lots in packs of up to a little more than a boat's load.
pub fn packed_situation(seed: u32) -> Situation {
  var situation = ordered_situation(seed), dice = random.new(seed)
  for edit lot in situation.job.ship.lots {
    lot.pack_kg = max(situation.boat_kg * between(edit dice, -20, 130) / 100, 1)
  }

  situation
}
