// Each exercise has to teach what its words say that it does.
import ./heel { heel_of }
import ./solver { Suggestion, heaviest_lift, obstacle }

fn suggestion_for(tried: Situation) -> Suggestion { heaviest_lift(tried.job, tried.limits) }

test "every exercise starts upright, with everything inside the hull" {
  start = Exercise.all[each(0..Exercise.all.size)].situation().job
  hull = start.ship.hull
  expect heel_of(start.ship, start.stowed()) == :leans(0.0)
  expect start.ship.lots.all(lot => lot.fits(hull))
    and start.ship.tanks.all(tank => tank.fits(hull))
}

test "filling, emptying or dividing the slack tanks allows a heavier lift" {
  var tried = Exercise.slack_tanks.situation()
  before = suggestion_for(tried).kg
  (fill, bays) = each((100, 1), (0, 1), (50, 2))
  for edit tank in tried.job.ship.tanks { tank = Tank { ..tank, fill, bays } }
  expect suggestion_for(tried).kg > before * 3 / 2
}

test "the deck edge stops the deep laden ship" {
  expect suggestion_for(Exercise.deep_laden.situation()).obstacle
    == :breach(:full_reach, :deck_edge)
}

test "the top heavy ship is stable until the timber is hoisted" {
  tried = Exercise.top_heavy.situation()
  expect heel_of(tried.job.ship, tried.job.loading(tried.lift_kg(), :hanging(240))) == :unstable
}

test "only the digger starts as one piece" {
  lots = Exercise.all.flat_map(exercise => exercise.situation().job.ship.lots)
  expect lots.filter(lot => lot.is_one_piece).map(lot => lot.name) == ["Digger"]
}

test "only Island call starts with an order" {
  exercise = Exercise.all[each(0..Exercise.all.size)]
  ordered = exercise.situation().job.ship.lots.filter(lot => lot.ordered_kg > 0)
  expect ordered.map(lot => "{lot.ordered_kg} {lot.name}").join(", ")
    == if exercise is :island_call { "100000 Cement, 60000 Rice" } else { "" }
}

test "no part of the digger is suggested, or lifted" {
  var tried = Exercise.counterweight.situation()
  tried.asked_kg = 14_967
  expect (suggestion_for(tried).kg, tried.lift_kg()) == (0, 22_000)
}

test "the digger can go only with ballast to port" {
  var tried = Exercise.counterweight.situation()
  expect obstacle(tried.job, tried.limits, 22_000) == some(:breach(:full_reach, :heel))
  tried.job.ship.tanks[1].fill = 65
  expect suggestion_for(tried) == Suggestion { kg: 22_000, obstacle: :no_more_cargo }
}

test "the exercises with loose cargo each suggest a lift" {
  loose = [Exercise.island_call, :slack_tanks, :deep_laden, :top_heavy]
  expect loose.map(exercise => Int(suggestion_for(exercise.situation()).kg))
    == [13_390, 4_798, 10_710, 2_757]
}
