// Compares the plan with a slow one that's written from the rules in README.md.
import ./exercises { Exercise }
import ./fleet { ordered_situation, packed_situation }
import ./loading { Place }
import ./model { at_rest }
import ./pump { Transfer }
import ./ship { Ship }
import ./stability { Limits, breach }

fn moved(ship: Ship, from: Int, to: Int, kg: Int) -> Ship {
  var after = ship
  if kg > 0 {
    after.tanks[from] = ship.tanks[from].holding(ship.tanks[from].kg() - kg)
    after.tanks[to] = ship.tanks[to].holding(ship.tanks[to].kg() + kg)
  }

  after
}

fn is_within_while_slack(ship: Ship, from: Int, to: Int, limits: Limits) -> Bool {
  var loading = Job { ship, chosen: 0 }.stowed(), halved = ship
  halved.tanks[from].fill_to(50)
  halved.tanks[to].fill_to(50)
  loading.slosh = halved.tanks.sum(tank => tank.slosh())
  breach(ship.hull, loading, Limits { ..limits, heel: 20 }) is none
}

// Each way that a row may begin, and the ship that it leaves. It looks only at a pumping's ends,
// so it also shows that the stricter test turns nothing down on ordinary ships.
fn beginnings(situation: Situation) -> List<(Transfer?, Ship)> {
  (ship, tanks) = (situation.job.ship, situation.job.ship.tanks)
  var found: List<(Transfer?, Ship)> = [(none, ship)]
  (some(one), some(other)) = (situation.pump.from, situation.pump.to) else return found
  if one == other or tanks[one].liquid != tanks[other].liquid { return found }

  step = (min(tanks[one].capacity(), tanks[other].capacity()) + 99) / 100
  for (from, to) in [(min(one, other), max(one, other)), (max(one, other), min(one, other))] {
    most = min(tanks[from].kg(), tanks[to].capacity() - tanks[to].kg())
    for kg in 1..=most {
      if kg % step != 0 and kg != most { continue }
      after = moved(ship, from, to, kg)
      if [ship, after].all(end => is_within_while_slack(end, from, to, situation.limits)) {
        found.push((Transfer { from, to, kg }, after))
      }
    }
  }

  found
}

// The lifts, and what's left of each lot.
fn plan_slowly(start: Situation) -> (List<Lift>, List<Int>) {
  var situation = start, lifts = List<Lift>()
  var orders: List<Int> = start.job.ship.lots.map(lot => {
    if lot.ordered_kg > lot.kg or (lot.is_one_piece and lot.ordered_kg > 0) {
      lot.kg
    } else {
      lot.ordered_kg
    }
  })

  for _ in 0..100 {
    var allowed = List<(Lift, Ship)>()
    ways = beginnings(situation)
    for i, lot in situation.job.ship.lots {
      var load = situation.boat_kg - situation.boat_kg % lot.pack_kg
      if load == 0 { load = lot.pack_kg }
      kg = if lot.is_one_piece or orders[i] < load { orders[i] } else { load }
      for (pumping, ship) in ways {
        if kg > 0 and obstacle(Job { ship, chosen: i }, situation.limits, kg) is none {
          allowed.push((Lift { pumping, lot: i, kg }, ship))
        }
      }
    }

    // The sort is stable, and they're already in order of lot and then of tank.
    allowed.sort_by(((lift, _)) => (lift.pumping?.kg else 0, -orders[lift.lot]))
    (lift, ship) = allowed.first() else break
    situation.job.ship = ship
    situation.job.ship.lots[lift.lot].kg -= lift.kg
    orders[lift.lot] -= lift.kg
    lifts.push(lift)
  }

  (lifts, orders)
}

const fleet_size = 300

test "the ships that are compared include every kind of call" {
  plans = List.filled_by(fleet_size, seed => plan_for(ordered_situation(u32(seed))))
  for from in [0, 1] {
    expect plans.count(plan => plan.rows.any(row => row.lift.pumping?.from == some(from))) >= 20
  }

  expect plans.count(plan => 0 < plan.lifts_over() < plan.rows.size) >= 20
  expect plans.count(plan => plan.rows.size > 1 and plan.left.all(left => left.kg == 0)) >= 20
  expect plans.count(plan => plan.rows.size > 1 and plan.left.any(left => left.kg > 0)) >= 20
}

test "the plan is the slow one's" {
  set_time_limit(2m)
  seed = u32(each(0..fleet_size))
  situation = if each(false, true) { packed_situation(seed) } else { ordered_situation(seed) }
  plan = plan_for(situation)
  expect (plan.rows.map(row => row.lift), plan.left.map(left => Int(left.kg)))
    == plan_slowly(situation)
  expect plan.lifts_over() == plan.rows.count(row => row.lift.kg > situation.boat_kg)
  expect plan.left.all(left => (left.obstacle is none) == (left.kg == 0))
}

test "with her liquids level, she's dry as she's pumped, and leans no more than a row says" {
  set_time_limit(2m)
  var situation = ordered_situation(u32(each(0..100)))
  for row in plan_for(situation).rows {
    if row.lift.pumping is some(transfer) {
      for kg in [0, 1, transfer.kg / 2, transfer.kg] {
        job = Job {
          ..situation.job,
          ship: moved(situation.job.ship, transfer.from, transfer.to, kg),
        }

        expect at_rest(job, 0, :stowed) is some(rest) and rest.freeboard > 0.0
      }
    }

    job = set_up(situation, row.lift).job
    swung_out = Place.hanging(job.ship.tip_offset())
    for (place, heel) in [(swung_out, row.at_full_reach), (Place.landed, row.once_landed)] {
      rest = at_rest(job, row.lift.kg, place) else panic("she capsizes")
      expect heel is :leans(degrees)
        and rest.degrees.abs() - 1e-6 <= degrees.abs() <= F64(situation.limits.heel)
    }

    situation = followed(situation, row.lift)
  }
}

test "a row that's set up no longer pumps, and its boat leaves the other rows" (seed: u32) {
  situation = ordered_situation(seed)
  lifts = plan_for(situation).rows.map(row => row.lift)
  first = lifts.first() else return
  expect plan_for(set_up(situation, first)).rows.map(row => row.lift)
    == [Lift { ..first, pumping: none }] + lifts[1..]
  expect plan_for(followed(situation, first)).rows.map(row => row.lift) == lifts[1..]
}

test "a plan is long if its packs take it past twenty boats" {
  var situation = Exercise.island_call.situation()
  situation.job.ship.lots[0].pack_kg = 7_501
  expect is_short(situation)
  situation.job.ship.lots[1].pack_kg = 7_501
  expect not is_short(situation)
}
