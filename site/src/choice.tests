import ./exercises { Exercise }
import ./pump { Pump }
import ./ship { Lot }

fn ordering(cement: Kilograms, rice: Kilograms) -> Situation {
  var situation = Exercise.island_call.situation()
  situation.job.ship.lots[0].ordered_kg = cement
  situation.job.ship.lots[1].ordered_kg = rice
  situation
}

test "a lift is a boat's load or the rest of the order, and a piece goes whole" {
  var situation = ordering(15_001, 9_000)
  situation.job.ship.lots[2] = Lot {
    ..situation.job.ship.lots[2],
    is_one_piece: true,
    ordered_kg: 1,
  }

  expect [0, 1, 2, 3].map(lot => Int(next_kg(situation, lot))) == [15_000, 9_000, 40_000, 0]
}

test "a boat's load comes down to whole packs, but never below one" {
  for (pack_kg, ordered_kg, kg) in [
    (1_200, 100_000, 14_400), (5_000, 100_000, 15_000), (7_501, 100_000, 7_501),
    (15_001, 100_000, 15_001), (1_200, 14_401, 14_400), (1_200, 14_399, 14_399),
    (500_000, 200_000, 180_000), (1_200, 0, 0),
  ] {
    var situation = ordering(ordered_kg, 100_000)
    situation.job.ship.lots[0].pack_kg = pack_kg
    expect next_kg(situation, 0) == kg and next_kg(situation, 1) == 15_000
    situation.job.ship.lots[0].is_one_piece = true
    expect next_kg(situation, 0) == if ordered_kg > 0 { 180_000 } else { 0 }
  }
}

test "less pumping comes before more to go, and that before the first lot" {
  expect next_lift(ordering(100_000, 0))
    == some(Lift { pumping: Transfer { from: 2, to: 1, kg: 1_920 }, lot: 0, kg: 15_000 })
  expect next_lift(ordering(100_000, 5_000)) == some(Lift { pumping: none, lot: 1, kg: 5_000 })
  expect next_lift(ordering(5_000, 5_001))?.lot == some(1)
  expect next_lift(ordering(5_000, 5_000))?.lot == some(0)
  expect next_lift(ordering(0, 0)) is none
}

test "it pumps either way, whichever way the tanks were chosen" {
  situation = ordering(100_000, 0)
  expect next_lift(Situation { ..situation, pump: Pump { from: 1, to: 2 } }) == next_lift(situation)
  expect next_lift(Situation { ..situation, pump: Pump { from: 0, to: 2 } }) is none
}

test "if either way would do, it pumps from the tank that's listed first" {
  var situation = Exercise.slack_tanks.situation()
  situation.job.ship.tanks[1].liquid = :fresh_water
  situation.job.ship.lots[0].ordered_kg = 10_000
  situation.pump = each(Pump { from: 0, to: 1 }, Pump { from: 1, to: 0 })

  // Emptying either tank into the other ends all the slosh.
  expect next_lift(situation)?.pumping == some(Transfer { from: 0, to: 1, kg: 30_800 })
}
