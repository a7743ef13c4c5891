import ./samples { coaster }

const timber = Job { ship: coaster, chosen: 1 }

test "the totals add up the hull, the cargo and the tanks" {
  // The moment is 300 × 3 + 400 × 2 + 100 × 5 + 20 × 0.25 = 2205 tonne-metres.
  expect timber.loading(10_000, :stowed)
    == Loading { kg: 820_000, moment_up: 220_500_000, moment_across: 0, slosh: 21_333_334 }
}

test "a hanging load comes off its own lot and acts from the crane's tip" {
  weights = timber.weights(10_000, :hanging(1000))
  expect weights.map(weight => (weight.name, weight.kg, weight.height, weight.offset)) == [
    ("Empty ship", 300_000, 300, 0),
    ("Rice", 400_000, 200, 0),
    ("Timber", 90_000, 500, 0),
    ("Water", 20_000, 25, 0),
    ("On the hook", 10_000, 1200, 1000),
  ]
  expect add_up(weights)
    == Loading { kg: 820_000, moment_up: 227_500_000, moment_across: 10_000_000, slosh: 21_333_334 }
}

test "landing a load leaves the ship as sending it ashore does" {
  var job = timber
  job.ship.lots[1].offset = 2
  landed = job.loading(10_000, :landed)
  expect (landed.kg, landed.moment_up, landed.moment_across) == (810_000, 215_500_000, 18_000_000)
  job.send_ashore(10_000)
  expect job.stowed() == landed
}
