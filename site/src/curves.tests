// The lean chart has to agree with the readout, on any ship and for any load.
import ./fleet { likely_situation }
import ./reading { Reading, reading_at }
import ./situation { Situation }
import ./timeline { Step }

const fleet_size = 400

// These ships are likely ones, but a third of them are given a heavy list.
fn listing_situation(seed: u32) -> Situation {
  var situation = likely_situation(seed)
  if seed % 3 == 0 { situation.job.ship.lots[1].offset -= 1 }
  situation
}

fn swung_out(situation: Situation, kg: Int) -> Reading {
  reading_at(Situation { ..situation, asked_kg: kg }, Step.swung_out.progress)
}

fn is_dry(reading: Reading) -> Bool {
  reading.rest is :leans(degrees) and reading.hydrostatics.freeboard(degrees) > 0.0
}

test "the lean chart shades a load exactly when the readout doesn't show her dry with it" {
  situation = listing_situation(u32(each(0..fleet_size)))
  if not situation.job.can_reach() or swung_out(situation, 0).rest is not :leans(_) { return }

  most_kg = situation.job.lot().kg
  curve = lean_curve(situation.job, most_kg)
  for step in 0..=211 {
    kg = most_kg * step / 211
    reading = swung_out(situation, kg)
    expect (curve.dry is some(dry) and dry.least <= kg <= dry.most) == is_dry(reading)

    // The curve goes on for as long as she has an angle.
    if reading.rest is :leans(_) { expect curve.leans.any(lean => lean.kg >= kg) }
  }
}

test "some of those ships are wet with a light load and dry with a heavier one" {
  situations = List.filled_by(fleet_size, seed => listing_situation(u32(seed)))
  wet = situations.filter(situation => {
    swung_out(situation, 0).rest is :leans(_) and not is_dry(swung_out(situation, 0))
  })

  expect wet.count(situation => is_dry(swung_out(situation, situation.job.lot().kg / 10))) >= 3
}
