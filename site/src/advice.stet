// Solves for the heaviest lift. A lift has to be within the limits from the moment that it leaves
// its stow until it hangs at full reach, and again once the boat has taken its weight.
import ./level { stays_dry_as_drawn }
import ./loading { Job }
import ./ship { Kilograms }
import ./stability { Breach, Limits, breach, is_within, keeps_deck_dry }
import ./swing { hanging, is_on_the_way, landed, swings_within }

pub type Stage = pick_up | full_reach | landing
pub type Obstacle = no_more_cargo | tip_too_low | crane_rating | breach(Stage, Breach)

// The heaviest lift, which is 0 if there's none, and what stands in the way of one kilogram more.
pub data Advice { kg: Kilograms, obstacle: Obstacle }

spec fn is_allowed(job: Job, limits: Limits, kg: Int) -> Bool {
  0 <= kg <= min(job.lot().kg, job.ship.crane.rating)
    and job.lot().height.units < job.ship.tip_height()
    and swings_within(job, limits, kg)
    and is_within(job.ship.hull, landed(job, kg), limits)
}

// Returns the first thing that's wrong with lifting `kg`, if anything is.
pub fn obstacle(job: Job, limits: Limits, kg: Int) -> Obstacle? {
  require kg >= 0
  claim (result is none) == is_allowed(job, limits, kg)

  if kg > job.lot().kg { return :no_more_cargo }
  if not job.can_reach() { return :tip_too_low }
  if kg > job.ship.crane.rating { return :crane_rating }

  (stow, tip) = (job.lot().offset.units, job.ship.tip_offset())
  if breach_hanging(job, limits, kg, stow) is some(limit) { return :breach(:pick_up, limit) }
  if breach_hanging(job, limits, kg, tip) is some(limit) { return :breach(:full_reach, limit) }
  proof swing.the_ends_are_worst(job, limits, kg, kg)
  breach_landed(job, limits, kg).map(limit => :breach(:landing, limit))
}

fn breach_hanging(job: Job, limits: Limits, kg: Int, offset: Int) -> Breach? {
  require 0 <= kg <= job.lot().kg
  claim (result is none) == is_within(job.ship.hull, hanging(job, kg, offset), limits)

  breach(job.ship.hull, job.loading(kg, :hanging(offset)), limits)
}

fn breach_landed(job: Job, limits: Limits, kg: Int) -> Breach? {
  require 0 <= kg <= job.lot().kg
  claim (result is none) == is_within(job.ship.hull, landed(job, kg), limits)

  breach(job.ship.hull, job.loading(kg, :landed), limits)
}

pub fn heaviest_lift(job: Job, limits: Limits) -> Advice {
  claim result.kg == 0 or is_allowed(job, limits, result.kg)
  claim obstacle(job, limits, result.kg + 1) == some(result.obstacle)
  claim not is_allowed(job, limits, result.kg + 1)

  // Nothing heavier would do either. That's left open if it's the landing that stops her.
  claim result.obstacle is :breach(:landing, _) or every heavier: Int {
    if heavier > result.kg { not is_allowed(job, limits, heavier) }
  }

  // The harm: whatever the limits are, no suggested lift puts her deck edge under at any stage.
  claim every offset: Int {
    if result.kg > 0 and is_on_the_way(job, offset) {
      keeps_deck_dry(job.ship.hull, hanging(job, result.kg, offset))
    }
  }

  claim if result.kg > 0 { keeps_deck_dry(job.ship.hull, landed(job, result.kg)) }

  // Nor does it with each tank's liquid level, whether or not that has met the top or the floor.
  claim every offset: Int {
    if result.kg > 0 and is_on_the_way(job, offset) {
      stays_dry_as_drawn(job.ship, hanging(job, result.kg, offset))
    }
  }

  claim if result.kg > 0 { stays_dry_as_drawn(job.ship, landed(job, result.kg)) }

  var allowed = 0, refused = job.lot().kg + 1, reason = Obstacle.no_more_cargo
  while refused - allowed > 1 {
    invariant 0 <= allowed < refused <= job.lot().kg + 1
    invariant allowed == 0 or is_allowed(job, limits, allowed)
    invariant obstacle(job, limits, refused) == some(reason)

    middle = (allowed + refused) / 2
    if obstacle(job, limits, middle) is some(found) {
      (refused, reason) = (middle, found)
    } else {
      allowed = middle
    }
  }

  prove every heavier: Int {
    if heavier >= refused and is_allowed(job, limits, heavier) {
      swings_within(job, limits, refused)
    }
  } by {
    if heavier >= refused and is_allowed(job, limits, heavier) {
      swing.the_ends_are_worst(job, limits, heavier, refused)
    }
  }

  Advice { kg: allowed, obstacle: reason }
}
