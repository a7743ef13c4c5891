// Moves liquid from one tank to another, in whole kilograms.
import json { Json }
import ./loading { total_kg }
import ./ship { Ship }

// The tanks that are chosen, by their places in the ship's list.
pub data Pump is Json { from: Int? = none, to: Int? = none }

pub fn Pump.is_among(self, tanks: Int) -> Bool {
  is_none_or_below(@from, tanks) and is_none_or_below(@to, tanks)
}

fn is_none_or_below(choice: Int?, tanks: Int) -> Bool {
  if choice is some(index) { 0 <= index < tanks } else { true }
}

// The choice once a tank has been taken out of the list.
pub fn Pump.without(self, removed: Int) -> Pump {
  Pump { from: place_without(@from, removed), to: place_without(@to, removed) }
}

fn place_without(choice: Int?, removed: Int) -> Int? {
  index = try choice
  if index == removed { return none }
  if index > removed { index - 1 } else { index }
}

pub data Transfer { from: Int, to: Int, kg: Int }

pub type Refusal = unchosen | same_tank | unlike_liquids | too_little(from: Int) | no_room(to: Int)

// It's between two tanks of one liquid, and no more than one holds or the other has room for.
pub spec fn can_pump(ship: Ship, transfer: Transfer) -> Bool {
  (from, to, tanks) = (transfer.from, transfer.to, ship.tanks)
  0 <= from < tanks.size
    and 0 <= to < tanks.size
    and from != to
    and tanks[from].liquid == tanks[to].liquid
    and 0 <= transfer.kg <= tanks[from].kg()
    and tanks[to].kg() + transfer.kg <= tanks[to].capacity()
}

// Why nothing could ever go between the two tanks, if both are chosen and that's so.
pub fn Pump.mismatch(self, ship: Ship) -> Refusal? {
  require @is_among(ship.tanks.size)

  (from, to) = (try @from, try @to)
  if from == to { return :same_tank }
  if ship.tanks[from].liquid != ship.tanks[to].liquid { :unlike_liquids } else { none }
}

// Why the pump can't move `kg`, if it can't.
pub fn Pump.refusal(self, ship: Ship, kg: Int) -> Refusal? {
  require kg >= 0, @is_among(ship.tanks.size)
  claim (result is none)
    == (@from is some(from) and @to is some(to) and can_pump(ship, Transfer { from, to, kg }))

  (some(from), some(to)) = (@from, @to) else return :unchosen
  if @mismatch(ship) is some(found) { return found }
  if kg > ship.tanks[from].kg() { return :too_little(from) }
  if kg > ship.tanks[to].room() { :no_room(to) } else { none }
}

// The ship as the transfer leaves her.
pub fn pumped(take ship: Ship, transfer: Transfer) -> Ship {
  proved require can_pump(ship, transfer)

  // Pumping never changes her total weight.
  claim total_kg(result) == total_kg(ship)

  // Just that weight goes from one tank to the other, and nothing else changes.
  claim result == Ship { ..ship, tanks: result.tanks } and result.tanks.size == ship.tanks.size
  claim result.tanks[transfer.from].kg() == ship.tanks[transfer.from].kg() - transfer.kg
  claim result.tanks[transfer.to].kg() == ship.tanks[transfer.to].kg() + transfer.kg
  claim every i, tank in ship.tanks {
    i == transfer.from or i == transfer.to or result.tanks[i] == tank
  }

  if transfer.kg == 0 { return ship }
  (source, target) = (ship.tanks[transfer.from], ship.tanks[transfer.to])
  var after = ship
  after.tanks[transfer.from] = source.holding(source.kg() - transfer.kg)
  after.tanks[transfer.to] = target.holding(target.kg() + transfer.kg)
  after
}
