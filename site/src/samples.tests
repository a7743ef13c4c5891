// A ship with round figures, so that the tests' answers can be worked out by hand.
import ./loading { Loading }
import ./ship { Crane, Hull, Lot, Metres, Ship, Tank }
import ./stability { Limits }

// She displaces 410 tonnes for each metre of draught.
pub const hull = Hull { length: 40, beam: 10, depth: 4, kg: 300_000, centre: 3 }

// It holds 20 tonnes at 0.25 m, with a free surface moment of 213.33 tonne-metres.
pub const tank = Tank {
  name: "Water",
  liquid: :fresh_water,
  fill: 50,
  length: 5,
  width: 8,
  height: 1,
  floor: 0,
  offset: 0,
}

// She weighs 820 tonnes and floats at 2 m. Her crane's tip is 12 m up and 10 m out.
pub const coaster = Ship {
  hull,
  crane: Crane { reach: 5, height: 8, rating: 100_000 },
  lots: [
    Lot { name: "Rice", kg: 400_000, height: 2, offset: 0 },
    Lot { name: "Timber", kg: 100_000, height: 5, offset: 0 },
  ],
  tanks: [tank],
}

// Tanks above one another give her more free surface than her waterplane has. So she resists most
// at about 13.6°, and less beyond it.
pub const tanker = Ship {
  ..coaster,
  hull: Hull { ..hull, depth: 12 },
  lots: [Lot { ..coaster.lots[0], kg: 2_000_000, height: 0 }, coaster.lots[1]],
  tanks: List.filled_by(3, i => Tank {
    ..tank,
    length: 40,
    width: 10,
    height: 0.5,
    floor: Metres.units(50 * i),
  }),
}

// The deck cargo balances the ballast, so landing some of it lists her to port. Landing more lowers
// G and gains freeboard faster than the list grows.
pub const balanced = Ship {
  hull: Hull { length: 30.89, beam: 10.59, depth: 3.84, kg: 173_745, centre: 1.6 },
  crane: Crane { reach: 2.16, height: 2.57, rating: 500_000 },
  lots: [
    Lot { name: "Deck cargo", kg: 245_467, height: 6.3, offset: 2.83 },
    Lot { name: "Ballast", kg: 347_492, height: 0.91, offset: -3.24 },
  ],
  tanks: [],
}

// She lists far to port, which brings the hook of her tall, short crane back over her own deck.
pub const short_reach = Ship {
  hull: Hull { length: 40, beam: 14.37, depth: 13.9, kg: 6_000_000, centre: 5.3 },
  crane: Crane { reach: 1, height: 18.24, rating: 500_000 },
  lots: [
    Lot { name: "Deck cargo", kg: 500_000, height: 8.6, offset: 6.82 },
    Lot { name: "Ballast", kg: 1_013_000, height: 5.38, offset: -4.1 },
  ],
  tanks: [],
}

// Her first lot is far outside her starboard side. With all of it on the hook or all in the boat,
// her hook is clear and her port deck edge is just dry.
pub const outrigged = Ship {
  hull: Hull { length: 25, beam: 7, depth: 12, kg: 995_000, centre: 1 },
  crane: Crane { reach: 11.26, height: 18, rating: 500_000 },
  lots: [
    Lot { name: "Outrigger", kg: 220_000, height: 1, offset: 14.76 },
    Lot { name: "Ballast", kg: 933_000, height: 1, offset: -3.5 },
  ],
  tanks: [],
}

pub const limits = Limits { heel: 5, freeboard: 0.3, gm: 0.15 }
pub const loose_limits = Limits { heel: 20, freeboard: 0.01, gm: 0.15 }

// The sample hull with this many tonnes, whose centre is `height` centimetres above the keel.
pub fn loaded(tonnes: Int, height: Int, moment_across: Int = 0) -> Loading {
  Loading { kg: tonnes * 1000, moment_up: tonnes * 1000 * height, moment_across, slosh: 0 }
}
