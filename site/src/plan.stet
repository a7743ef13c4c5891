// Plans a whole call: the lifts that fill the order, each worked out as the earlier ones leave her.
import ./ballast { is_harmless }
import ./choice { Lift, is_possible, next_kg, next_lift, set_up }
import ./heel { Heel, heel_of }
import ./loading { Job }
import ./ship { Kilograms }
import ./situation { Situation }
import ./solver { Obstacle, is_allowed, obstacle }

pub const most_lifts = 100

// One lift, with how she is `before` it and `after` it. `over_kg` is how much heavier it is than
// the load per boat, or else 0. Only this file can make a row.
pub type Row {
  before: ProofOnly<Situation>,
  after: ProofOnly<Situation>,
  pub readonly lift: Lift,
  pub readonly over_kg: Int,
  pub readonly at_full_reach: Heel,
  pub readonly once_landed: Heel,
}
  // It's what "Set up the next lift" would do, and it's allowed once its pumping is done.
  claim next_lift(@before) == some(@lift) and is_possible(@before, @lift)
  claim is_allowed(set_up(@before, @lift).job, @before.limits, @lift.kg)
  claim @after == followed(@before, @lift)
  claim @over_kg == max(@lift.kg - @before.boat_kg, 0)
  // The harm: no kilogram of that pumping leaves her unstable, or her deck edge under water.
  claim if @lift.pumping is some(transfer) { is_harmless(@before.job.ship, transfer) }

// What a lot still has to go. Unless the plan is full, the `obstacle` is what stands in the way of
// its next lift without further pumping.
pub data Leftover { kg: Kilograms, obstacle: Obstacle? }

// There's a leftover for each lot, in the ship's order.
pub data Plan { rows: List<Row>, left: List<Leftover> }

pub fn Plan.landed_kg(self) -> Int { @rows.sum(row => row.lift.kg) }
pub fn Plan.pumped_kg(self) -> Int { @rows.sum(row => row.lift.pumped_kg()) }
pub fn Plan.lifts_over(self) -> Int { @rows.count(row => row.over_kg > 0) }

// Whether it can be planned and drawn within a frame or so. Each row may try every lot that's
// ordered after each of a hundred pumpings.
pub fn is_short(situation: Situation) -> Bool {
  var boats = 0, ordered = 0
  for i, lot in situation.job.ship.lots {
    if lot.to_go() == 0 { continue }
    boats += lot.to_go().ceil_div(next_kg(situation, i))
    ordered += 1
  }

  boats <= 20 and boats * ordered <= 60
}

spec fn planned_kg(rows: [Row], lot: Int) -> Int {
  rows.sum(row => if row.lift.lot == lot { row.lift.kg } else { 0 })
}

// How these rows leave her.
spec fn outcome(start: Situation, rows: [Row]) -> Situation {
  if rows.last() is some(row) { row.after } else { start }
}

pub fn plan_for(start: Situation) -> Plan {
  // Each row starts from where the earlier ones leave her, so its own claims are about that ship.
  claim every i, row in result.rows { row.before == outcome(start, result.rows[..i]) }

  // For each lot, the planned lifts and what's left add up to its order.
  claim result.left.size == start.job.ship.lots.size
  claim every i, lot in start.job.ship.lots {
    planned_kg(result.rows, i) + result.left[i].kg == lot.to_go()
  }

  // The harm: no boat gets more than the load that was entered, unless its row is marked as over.
  // And no other row is marked.
  claim every row in result.rows {
    if row.over_kg > 0 {
      row.lift.kg == start.boat_kg + row.over_kg
    } else {
      row.lift.kg <= start.boat_kg
    }
  }

  // It stops only when it's full, or no lift can be made.
  claim result.rows.size <= 100
  claim result.rows.size == 100
    or every lift: Lift { not is_possible(outcome(start, result.rows), lift) }

  var situation = start, rows = List<Row>()
  while rows.size < most_lifts {
    invariant rows.size <= most_lifts and situation == outcome(start, rows)
    invariant situation.boat_kg == start.boat_kg
    invariant every i, lot in start.job.ship.lots {
      planned_kg(rows, i) + situation.job.ship.lots[i].to_go() == lot.to_go()
    }

    row = take_a_turn(edit situation) else break
    rows.push(row)
  }

  is_full = rows.size == most_lifts
  Plan {
    rows,
    left: List.filled_by(situation.job.ship.lots.size, lot => leftover(situation, lot, is_full)),
  }
}

// Makes the next lift, if there is one, by the same code as the page's buttons.
fn take_a_turn(edit situation: Situation) -> Row? {
  claim situation.job.ship.lots.size == (old situation).job.ship.lots.size
  claim situation.boat_kg == (old situation).boat_kg
  claim match result {
    some(row) => row.before == old situation
      and row.after == situation
      and every i, lot in (old situation).job.ship.lots {
        situation.job.ship.lots[i].to_go()
          == lot.to_go() - (if row.lift.lot == i { row.lift.kg } else { 0 })
      }
    none => situation == old situation and every lift: Lift { not is_possible(situation, lift) }
  }

  lift = try next_lift(situation)
  spec before = situation
  job = set_up(situation, lift).job
  over_kg = max(lift.kg - situation.boat_kg, 0)
  situation = followed(situation, lift)
  Row {
    before: proof_only(before),
    after: proof_only(situation),
    lift,
    over_kg,
    at_full_reach: heel_of(job.ship, job.at_full_reach(lift.kg)),
    once_landed: heel_of(job.ship, job.loading(lift.kg, :landed)),
  }
}

// The lift is set up, and its boat is sent ashore.
fn followed(take situation: Situation, lift: Lift) -> Situation {
  proved require is_possible(situation, lift)

  var after = set_up(situation, lift)
  after.send_ashore()
  after
}

fn leftover(situation: Situation, lot: Int, is_full: Bool) -> Leftover {
  require 0 <= lot < situation.job.ship.lots.size
  claim result.kg == situation.job.ship.lots[lot].to_go()

  kg = situation.job.ship.lots[lot].to_go()
  if kg == 0 or is_full { return Leftover { kg, obstacle: none } }
  Leftover {
    kg,
    obstacle: obstacle(
      Job { ..situation.job, chosen: lot },
      situation.limits,
      next_kg(situation, lot),
    ),
  }
}
