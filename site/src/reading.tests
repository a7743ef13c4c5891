// Reads the page back on many ships, since no claim can say that a view draws what it's given.
import test_tabs { css }
import ./fleet { likely_situation }
import ./model { at_rest, held_at }
import ./screen { angle_shown, figures, open_with, suggestion, verdict }

const fleet_size = 40

// By the model alone: whether a small heel makes her lever grow.
fn is_stable(job: Job, kg: Int, place: Place) -> Bool {
  held_at(job, kg, place, 0.001).lever > held_at(job, kg, place, -0.001).lever
}

fn number_in(text: Str) -> F64 {
  text.cut(' ').0.replace("°", "").replace("−", "-").to_float() else panic("{text} isn't a number")
}

test "the ships that are read back include every kind that matters" {
  situations = List.filled_by(fleet_size, seed => likely_situation(u32(seed)))
  expect situations.count(situation => reading_at(situation, 200).rest is :unstable) >= 3
  expect situations.count(situation => reading_at(situation, 200).rest is :leans(_)) >= 20
  suggestions = situations.map(situation => heaviest_lift(situation.job, situation.limits))
  expect suggestions.count(found => found.kg == 0) >= 3
  expect suggestions.count(found => found.kg > 0 and found.obstacle is :breach(_, :deck_edge)) >= 3
  expect suggestions.count(found => found.kg > 0 and found.obstacle is :breach(_, :heel)) >= 3
}

test "each stage shows her total weight, and an angle only if she's stable" with test_tabs {
  set_time_limit(3m)
  situation = likely_situation(u32(each(0..fleet_size)))
  (tab, ship, kg) = (open_with(situation), situation.job.ship, situation.lift_kg())
  aboard = ship.hull.kg + ship.lots.sum(lot => lot.kg) + ship.tanks.sum(tank => tank.kg())
  for progress in [0, 1, 150, 399, 400] {
    tab.type("Stage of the lift", "{progress}")
    total = (if progress == 400 { aboard - kg } else { aboard }).with_commas()
    expect figures(tab)[0] == "{total} kg"
    expect tab.texts(css(".ledger tr:last-child td"))[..2] == ["Total", total]

    expect (verdict(tab) == ["Unstable"])
      == not is_stable(situation.job, kg, place_at(situation.job, progress))
    match reading_at(situation, progress).headline {
      :angle(figure, side) => expect angle_shown(tab) == ["{figure} {side}"]
      :warning(peril) => expect angle_shown(tab) == [] and verdict(tab) == [peril.title]
    }
  }
}

test "the page suggests the solver's lift, and shows her dry all through it" with test_tabs {
  set_time_limit(3m)
  situation = likely_situation(u32(each(0..fleet_size)))
  (tab, kg) = (open_with(situation), heaviest_lift(situation.job, situation.limits).kg)
  expect suggestion(tab)[0] == if kg == 0 { "No safe lift" } else { "{kg.with_commas()} kg" }
  expect tab.is_visible("Lift it") == (kg > 0)
  if kg == 0 { return }

  tab.click("Lift it")
  expect tab.value("Weight to lift") == "{kg}"
  for progress in [0, 1, 200, 400] {
    tab.type("Stage of the lift", "{progress}")
    expect verdict(tab) == ["Within your limits"]

    // What's shown is no better than the model has it, apart from its rounding.
    modelled =
      at_rest(situation.job, kg, place_at(situation.job, progress)) else panic("she capsizes")
    expect modelled.degrees.abs() - 0.05
      <= number_in(angle_shown(tab)[0])
      <= F64(situation.limits.heel)
    expect F64(situation.limits.freeboard)
      <= number_in(figures(tab)[3])
      <= modelled.freeboard + 0.005
  }
}
