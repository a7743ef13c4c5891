// The lean chart has to agree with the readout, on any ship and for any load.
import ./fleet { likely_plan }
import ./plan { Plan }
import ./reading { Reading, reading_at }
import ./timeline { Step }

const fleet_size = 400

// These ships are likely ones, but a third of them are given a heavy list.
fn listing_plan(seed: u32) -> Plan {
  var plan = likely_plan(seed)
  if seed % 3 == 0 { plan.job.ship.lots[1].offset -= 1 }
  plan
}

fn swung_out(plan: Plan, kg: Int) -> Reading {
  reading_at(Plan { ..plan, asked_kg: kg }, Step.swung_out.progress)
}

fn is_dry(reading: Reading) -> Bool {
  reading.rest is :leans(degrees) and reading.trim.freeboard(degrees) > 0.0
}

test "the lean chart shades a load exactly when the readout doesn't show her dry with it" {
  plan = listing_plan(u32(each(0..fleet_size)))
  if not plan.job.can_reach() or swung_out(plan, 0).rest is not :leans(_) { return }

  most_kg = plan.job.lot().kg
  curve = lean_curve(plan.job, most_kg)
  for step in 0..=211 {
    kg = most_kg * step / 211
    reading = swung_out(plan, kg)
    expect (curve.dry is some(dry) and dry.least <= kg <= dry.most) == is_dry(reading)

    // The curve goes on for as long as she has an angle.
    if reading.rest is :leans(_) { expect curve.leans.any(lean => lean.kg >= kg) }
  }
}

test "some of those ships are wet with a light load and dry with a heavier one" {
  plans = List.filled_by(fleet_size, seed => listing_plan(u32(seed)))
  wet = plans.filter(plan => {
    swung_out(plan, 0).rest is :leans(_) and not is_dry(swung_out(plan, 0))
  })

  expect wet.count(plan => is_dry(swung_out(plan, plan.job.lot().kg / 10))) >= 3
}
