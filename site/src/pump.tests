import ./exercises { Exercise }
import ./loading { Job }
import ./samples { coaster, tank }
import ./ship { Tank }

// The first holds 20,000 kg of 40,000 kg, and the second 15,000 kg of 20,000 kg.
const plumbed = Ship {
  ..coaster,
  tanks: [tank, Tank { ..tank, width: 4, fill: 75 }, Tank { ..tank, liquid: :diesel }],
}

test "the pump goes as far as one tank holds and the other has room, and no further" {
  (forth, back) = (Pump { from: 0, to: 1 }, Pump { from: 1, to: 0 })
  expect forth.refusal(plumbed, 5_000) is none
    and forth.refusal(plumbed, 5_001) == some(:no_room(1))
  expect back.refusal(plumbed, 15_000) is none
    and back.refusal(plumbed, 15_001) == some(:too_little(1))
  expect forth.refusal(plumbed, Int.max_value()) == some(:too_little(0))
}

test "the pump needs two tanks of the same liquid" {
  expect Pump { from: 0 }.refusal(plumbed, 1) == some(:unchosen)
  expect Pump { from: 1, to: 1 }.refusal(plumbed, 1) == some(:same_tank)
  expect Pump { from: 0, to: 2 }.refusal(plumbed, 1) == some(:unlike_liquids)
}

test "a pair is mismatched only if both are chosen, however full they are" {
  expect Pump { from: 1, to: 1 }.mismatch(plumbed) == some(:same_tank)
  expect Pump { from: 0, to: 2 }.mismatch(plumbed) == some(:unlike_liquids)
  expect Pump { from: 2 }.mismatch(plumbed) is none and Pump {}.mismatch(plumbed) is none
  drained = Ship { ..plumbed, tanks: [Tank { ..tank, fill: 0 }, Tank { ..tank, fill: 100 }] }
  expect Pump { from: 0, to: 1 }.mismatch(drained) is none
}

test "pumping between any two tanks keeps her weight, and a tank that's emptied or filled isn't slack" (
  first: Tank,
  second: Tank,
) {
  ship = Ship { ..coaster, tanks: [first, Tank { ..second, liquid: first.liquid }] }
  most = min(first.kg(), ship.tanks[1].capacity() - ship.tanks[1].kg())
  kg = each(0, most / 3, most)
  after = pumped(ship, Transfer { from: 0, to: 1, kg })
  expect Job { ship: after, chosen: 0 }.stowed().kg == Job { ship, chosen: 0 }.stowed().kg
  if kg > 0 {
    expect after.tanks.all(each_tank => each_tank.is_slack()) == (kg < most)
  }
}

test "removing a tank unchooses it, and the other stays chosen" {
  var situation = Exercise.island_call.situation()
  (removed, left) = each((0, Pump { from: 1, to: 0 }), (1, Pump { from: 1 }), (2, Pump { to: 1 }))
  situation.remove_tank(removed)
  expect situation.pump == left
}

test "the exercises start with their wing tanks chosen, if they have them" {
  situation = Exercise.all[each(0..Exercise.all.size)].situation()
  names = [situation.pump.from, situation.pump.to].filter_map(
    choice => situation.job.ship.tanks[try choice].name
  )
  has_wings = situation != Exercise.slack_tanks.situation()
  expect names.join(" to ") == if has_wings { "Starboard ballast to Port ballast" } else { "" }
}
