// Ready-made situations to learn from. Each loads the same island trader in a different way.
import json { Json }
import ./loading { Job }
import ./pump { Pump }
import ./ship { Crane, Hull, Lot, Ship, Tank }
import ./situation { Situation }
import ./stability { Limits }

pub table Exercise | title: Str      | task: Str {
  island_call      | "Island call"   | "A boat is alongside for cement. Play the lift, then find out how much she can take."
  slack_tanks      | "Slack tanks"   | "Two wide tanks are half full. Fill, empty or divide them, and watch the heaviest lift grow."
  deep_laden       | "Deep laden"    | "She's low in the water. See what stops the lift long before she reaches 5°."
  top_heavy        | "Top heavy"     | "She's stable with the timber on deck, but not with it on the hook. Step between Stowed and Hoisted, and watch G."
  counterweight    | "Counterweight" | "The digger can't be split, and it's too heavy for 5°. Ballast her until all of it can go."
}

pub Exercise is Json

const wing_tank = Tank {
  name: "Port ballast",
  liquid: :sea_water,
  fill: 35,
  length: 12,
  width: 1.3,
  height: 3,
  floor: 0,
  offset: -3.85,
}

const bottom_tank = Tank {
  name: "Drinking water",
  liquid: :fresh_water,
  fill: 55,
  length: 10,
  width: 6.2,
  height: 1,
  floor: 0,
  offset: 0,
}

const trader = Ship {
  hull: Hull { length: 42, beam: 9, depth: 4.2, kg: 310_000, centre: 3.3 },
  crane: Crane { reach: 4, height: 6.5, rating: 30_000 },
  lots: [
    Lot { name: "Cement", kg: 180_000, height: 1.9, offset: 1.6 },
    Lot { name: "Rice", kg: 180_000, height: 1.9, offset: -1.6 },
    Lot { name: "Timber", kg: 40_000, height: 4.7, offset: 2.9 },
    Lot { name: "Roofing", kg: 40_000, height: 4.7, offset: -2.9 },
  ],
  tanks: [bottom_tank, wing_tank, Tank { ..wing_tank, name: "Starboard ballast", offset: 3.85 }],
}

// The crane works to starboard, so ballast usually has to go to port.
const wing_tanks = Pump { from: 2, to: 1 }

pub fn Exercise.situation(self) -> Situation {
  (loaded, chosen, asked_kg): (Ship, Int, Int) = match self {
    :island_call => (with_an_order(), 0, 10_000)
    :slack_tanks => (with_slack_tanks(), 0, 4_000)
    :deep_laden => (deep_laden(), 0, 8_000)
    :top_heavy => (top_heavy(), 2, 28_000)
    :counterweight => (with_digger(), 2, 22_000)
  }

  Situation {
    job: Job { ship: loaded, chosen },
    limits: Limits { heel: 5, freeboard: 0.3, gm: 0.15 },
    asked_kg,
    pump: if self is :slack_tanks { Pump {} } else { wing_tanks },
  }
}

fn with_an_order() -> Ship {
  var loaded = trader
  loaded.lots[0].ordered_kg = 100_000
  loaded.lots[1].ordered_kg = 60_000
  loaded
}

fn with_slack_tanks() -> Ship {
  var loaded = trader
  wide = Tank { ..bottom_tank, fill: 50, width: 8.8, length: 7 }
  loaded.tanks = [wide, Tank { ..wide, name: "Coconut oil", liquid: :coconut_oil, floor: 1.05 }]
  loaded.lots[0].height = 2.95
  loaded.lots[1].height = 2.95
  loaded.lots.truncate(2)
  loaded
}

fn deep_laden() -> Ship {
  var loaded = trader
  loaded.lots[0] = Lot { ..loaded.lots[0], kg: 480_000, height: 2.2 }
  loaded.lots[1] = Lot { ..loaded.lots[1], kg: 480_000, height: 2.2 }
  loaded
}

fn top_heavy() -> Ship {
  var loaded = trader
  loaded.lots[0] = Lot { ..loaded.lots[0], kg: 100_000, height: 1.75 }
  loaded.lots[1] = Lot { ..loaded.lots[1], kg: 100_000, height: 1.75 }
  loaded.lots[2] = Lot { ..loaded.lots[2], kg: 200_000, height: 5.1, offset: 2.4 }
  loaded.lots[3] = Lot { ..loaded.lots[3], kg: 200_000, height: 5.1, offset: -2.4 }
  loaded.crane.height = 9
  loaded
}

fn with_digger() -> Ship {
  var loaded = trader
  loaded.lots[2] = Lot { name: "Digger", kg: 22_000, height: 4.65, offset: 1.6, is_one_piece: true }
  loaded.lots[3] = Lot { ..loaded.lots[3], kg: 22_000, height: 4.65, offset: -1.6 }
  loaded
}
