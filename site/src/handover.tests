// Follows suggested lifts from full reach until the boat has all of the load, by the slow model.
import ./exercises { Exercise }
import ./fleet { cramped_situation }
import ./loading { Job }
import ./model { Attitude, at_handover }
import ./samples { loose_limits, outrigged, short_reach }
import ./ship { Boom, Crane }
import ./solver { heaviest_lift }
import ./stability { HeelLimit }
import ./stability { Limits }

// How she lies as the boat takes each quarter of the suggested lift, if there is one.
fn moments(job: Job, limits: Limits) -> List<Attitude> {
  kg = heaviest_lift(job, limits).kg
  if kg == 0 { return [] }
  List.filled_by(5, quarters => at_handover(job, kg, kg * quarters / 4) else panic("she capsizes"))
}

test "a ship whose hook is over her own deck gets no suggestion that wets its edge" {
  job = Job { ship: short_reach, chosen: 0 }
  expect at_handover(job, 499_648, 374_736) is some(rest) and rest.freeboard.is_near(-0.023, 0.001)
  expect moments(job, loose_limits).all(rest => rest.freeboard > 0.0)
}

test "nor is a ship whose cargo is outside her starboard side, though her hook is clear" {
  job = Job { ship: outrigged, chosen: 0 }
  expect at_handover(job, 220_000, 110_000) is some(rest)
    and rest.freeboard.is_near(-0.184, 0.001)
    and rest.hook_past_bilge > 0.0
  expect moments(job, loose_limits).all(rest => rest.freeboard > 0.0)
}

test "landing the timber from a tall, short crane leaves the hook just clear of her side" {
  var job = Job { ..Exercise.island_call.situation().job, chosen: 2 }
  job.ship.crane = Crane { ..job.ship.crane, reach: 1, height: 12 }
  expect moments(job, Limits { ..samples.limits, heel: 10 }).last() is some(landed)
    and 0.0 <= landed.hook_past_bilge < 0.001
}

test "a long, low crane's tip is left just a metre above the sea" {
  (reach, height, heel): (Boom, Boom, HeelLimit) = each((25, 2, 10), (15, 1, 15))
  var job = Exercise.island_call.situation().job
  job.ship.crane = Crane { ..job.ship.crane, reach, height }
  expect moments(job, Limits { ..samples.limits, heel }).map(rest => rest.tip_above_sea).min()
      is some(least)
    and 1.0 <= least < 1.01
}

test "whatever the crane, it has room and she has her freeboard until the boat has it" (seed: u32) {
  set_time_limit(2m)
  situation = cramped_situation(seed)
  for rest in moments(situation.job, situation.limits) {
    expect rest.tip_above_sea >= 1.0 and rest.hook_past_bilge >= 0.0
    expect rest.freeboard >= F64(situation.limits.freeboard)
  }
}

// These ships have no tanks, since the solver errs toward safety with those.
test "a lift that a clearance stops is right at that clearance" {
  var seas = 0, sides = 0
  for seed in 0..400 {
    var situation = cramped_situation(u32(seed))
    situation.job.ship.tanks.clear()
    found = heaviest_lift(situation.job, situation.limits)
    :foul(stage, clearance) = found.obstacle else continue
    kg = found.kg + 1
    taken = if stage is :landing { kg } else { 0 }
    rest = at_handover(situation.job, kg, taken) else panic("she capsizes")
    match clearance {
      :sea => {
        // An odd beam puts the solver's tip half a centimetre further out, and so a little lower.
        expect rest.tip_above_sea < 1.002
        seas += 1
      }
      :side => {
        expect rest.hook_past_bilge < 0.00004
        sides += 1
      }
    }
  }

  expect seas >= 20 and sides >= 20
}
