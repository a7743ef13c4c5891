// Everything that the trainee has entered in one exercise: the ship, the lift, its limits, the
// boats and the pump.
import json { Json }
import ./loading { Job, total_kg }
import ./pump { Pump, Refusal, Transfer, pumped }
import ./ship { Kilograms, Lot, Tank }
import ./stability { Limits }

pub type BoatLoad = Int where 100 <= it <= 500_000, "Enter 100 to 500,000 whole kilograms."

pub data Situation is Json {
  job: Job,
  limits: Limits,
  asked_kg: Kilograms,
  boat_kg: BoatLoad = 15_000,
  pump: Pump = Pump {},
  typed_for_pump: Text = "",
} where pump.is_among(job.ship.tanks.size)

// The crane lifts what was asked for, or all of a lot that's one piece, as far as there's cargo
// under its tip to lift.
pub fn Situation.lift_kg(self) -> Kilograms {
  spec wanted = if @job.lot().is_one_piece { @job.lot().kg } else { @asked_kg }
  claim not @job.lot().is_broken_by(result)
  claim result <= @job.lot().kg and result <= wanted
  claim if @job.can_reach() and wanted <= @job.lot().kg { result == wanted }

  if not @job.can_reach() { return 0 }
  if @job.lot().is_one_piece { @job.lot().kg } else { min(@asked_kg, @job.lot().kg) }
}

// The boat leaves with what was lifted.
pub fn Situation.send_ashore(edit self) {
  claim @job.lot().kg == old @job.lot().kg - old @lift_kg()

  @job.send_ashore(@lift_kg())
}

// Pumps `kg` between the chosen tanks, whatever the limits are, or else says why it can't.
pub fn Situation.pump_by_hand(edit self, kg: Int) -> Refusal? {
  require kg >= 0
  claim total_kg(@job.ship) == total_kg(old @job.ship)
  claim result == (old @pump).refusal(old @job.ship, kg)
  claim result is none or self == old self
  claim if result is none and old @pump.from is some(from) and old @pump.to is some(to) {
    @job.ship == pumped(old @job.ship, Transfer { from, to, kg })
  }

  refusal = @pump.refusal(@job.ship, kg)
  if refusal is none and @pump.from is some(from) and @pump.to is some(to) {
    @job.ship = pumped(@job.ship, Transfer { from, to, kg })
  }

  refusal
}

pub fn Situation.choose(edit self, lot: Int) {
  require 0 <= lot < @job.ship.lots.size

  @job.chosen = lot
}

pub fn Situation.add_lot(edit self) {
  name = unused_name("Cargo", @job.ship.lots.map(lot => lot.name))
  @job.ship.lots.push(Lot { name, kg: 10_000, height: @job.ship.hull.depth, offset: 0 })
}

// The crane keeps to its lot, unless that's the one that goes. There's always a lot to choose.
pub fn Situation.remove_lot(edit self, index: Int) {
  require 0 <= index < @job.ship.lots.size, @job.ship.lots.size > 1
  claim if index != old @job.chosen { @job.lot() == old @job.lot() }

  if @job.chosen > 0 and @job.chosen >= index { @job.chosen -= 1 }
  _ = @job.ship.lots.remove(index)
}

// A new tank fits in the smallest hull that can be entered.
pub fn Situation.add_tank(edit self) {
  @job.ship.tanks.push(Tank {
    name: unused_name("Tank", @job.ship.tanks.map(tank => tank.name)),
    liquid: :diesel,
    fill: 50,
    length: 6,
    width: 4,
    height: 1,
    floor: 0,
    offset: 0,
  })
}

pub fn Situation.remove_tank(edit self, index: Int) {
  require 0 <= index < @job.ship.tanks.size

  @pump = @pump.without(index)
  _ = @job.ship.tanks.remove(index)
}

fn unused_name(kind: Str, names: [Text]) -> Text {
  var number = names.size + 1
  while names.has("{kind} {number}") { number += 1 }
  "{kind} {number}"
}
