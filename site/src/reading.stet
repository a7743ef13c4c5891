// What the page says about a situation, down to its words. No claim can say what a view draws, so
// SPEC.md's rules are claimed here, and the views only copy these answers out.
import ./clearance { Clearance, fouled, has_room, is_clear_of }
import ./heel { Heel, Hydrostatics, heel_of, hydrostatics_of }
import ./level { stays_dry_as_drawn }
import ./loading { Job, Loading, Place, total_kg }
import ./situation { Situation }
import ./solver { Suggestion, heaviest_lift, is_allowed }
import ./stability { Breach, Condition, Limits, condition_of, floats, is_within }
import ./swing { hanging, landed }
import ./timeline { Progress, Step, hook_offset, place_at }
import ./words { angle, direction, kilograms }

pub table Peril | title: Str     | explanation: Str {
  unstable      | "Unstable"     | "G is at or above M, so nothing holds her upright. She'll flop to one side, and may capsize."
  capsizes      | "She capsizes" | "Her weight is further out than her buoyancy can reach, so she has no angle of rest."
  sinks         | "She sinks"    | "She weighs more than her hull can displace."
}

pub type Headline = angle(figure: Text, side: Text) | warning(Peril)

pub fn headline_for(rest: Heel) -> Headline {
  match rest {
    :leans(degrees) => :angle(angle(degrees), direction(degrees))
    :unstable => :warning(:unstable)
    :capsizes => :warning(:capsizes)
    :sinks => :warning(:sinks)
  }
}

// One moment of a lift. Only `reading_at` can make one.
pub type Reading {
  pub readonly place: Place,
  pub readonly loading: Loading,
  pub readonly hydrostatics: Hydrostatics,
  pub readonly rest: Heel,
  pub readonly breach: Breach?,
  pub readonly foul: Clearance?,
  pub readonly headline: Headline,
  pub readonly total_weight: Text,
}

// How she stands at `progress` through a lift of `kg`.
spec fn condition_at(job: Job, kg: Int, progress: Progress) -> Condition {
  if progress == Step.stowed.progress { return hanging(job, 0, job.lot().offset.units) }
  if progress == Step.landed.progress { return landed(job, kg) }
  hanging(job, kg, hook_offset(job, progress))
}

pub fn reading_at(situation: Situation, progress: Progress) -> Reading {
  spec hull = situation.job.ship.hull
  spec condition = condition_at(situation.job, situation.lift_kg(), progress)
  claim condition_of(hull, result.loading) == condition
  claim (result.breach is none) == is_within(hull, condition, situation.limits)

  // A clearance is pointed out just when it's broken from full reach on, and no limit is.
  claim (result.foul is not none)
    == (progress >= Step.swung_out.progress
      and result.breach is none
      and not has_room(situation.job.ship, condition))
  claim if result.foul is some(found) { not is_clear_of(situation.job.ship, condition, found) }

  // The total that's shown is all that was aboard, until the boat has the load.
  claim result.total_weight == "{result.loading.kg.with_commas()} kg"
  claim result.loading.kg
    == total_kg(situation.job.ship)
      - (if progress == Step.landed.progress { situation.lift_kg() } else { 0 })

  // An unstable ship gets a warning in place of an angle, and has none to be drawn at either.
  claim if condition.stiffness <= 0 {
    result.headline is :warning(_) and result.rest is not :leans(_)
  }

  claim (result.headline is :warning(:unstable))
    == (floats(hull, result.loading.kg) and condition.stiffness <= 0)
  claim (result.headline is :warning(:sinks)) == not floats(hull, result.loading.kg)
  claim if result.rest is :leans(degrees) {
    result.headline is :angle(figure, _) and figure == angle(degrees)
  }

  (ship, place) = (situation.job.ship, place_at(situation.job, progress))
  loading = situation.job.loading(situation.lift_kg(), place)
  rest = heel_of(ship, loading)
  breach = stability.breach(ship.hull, loading, situation.limits)
  is_out = progress >= Step.swung_out.progress
  Reading {
    place,
    loading,
    hydrostatics: hydrostatics_of(ship, loading),
    rest,
    breach,
    foul: if is_out and breach is none { fouled(ship, loading) } else { none },
    headline: headline_for(rest),
    total_weight: kilograms(loading.kg),
  }
}

// A weight as the crew would count it.
pub data Packs { count: Int, odd_kg: Int }

// The solver's suggestion, and how the page gives its weight.
pub type WordedSuggestion {
  pub readonly suggestion: Suggestion,
  pub readonly weight: Text,
  pub readonly packs: Packs?,
}

pub fn worded_suggestion(job: Job, limits: Limits) -> WordedSuggestion {
  claim result.suggestion == heaviest_lift(job, limits)
  claim if result.suggestion.kg == 0 { result.weight == "No safe lift" }
  claim if result.suggestion.kg > 0 { result.weight == "{result.suggestion.kg.with_commas()} kg" }

  // The packs make up just that weight, and only all of the lot has odd kilograms.
  claim (result.packs is none)
    == (result.suggestion.kg == 0 or job.lot().pack_kg == 1 or job.lot().is_one_piece)
  claim if result.packs is some(packs) {
    packs.count * job.lot().pack_kg + packs.odd_kg == result.suggestion.kg
      and 0 <= packs.odd_kg < job.lot().pack_kg
      and (packs.odd_kg == 0 or result.suggestion.kg == job.lot().kg)
  }

  suggestion = heaviest_lift(job, limits)
  (kg, pack) = (suggestion.kg, job.lot().pack())
  WordedSuggestion {
    suggestion,
    weight: if kg > 0 { kilograms(kg) } else { "No safe lift" },
    packs: if kg > 0 and pack > 1 { Packs { count: kg / pack, odd_kg: kg % pack } } else { none },
  }
}

// What "Lift it" does.
pub fn take_the_suggestion(edit situation: Situation) {
  claim identical(situation, Situation { ..old situation, asked_kg: situation.asked_kg })

  // A piece that's refused stays on the hook, and there's no "Lift it" for it.
  spec suggested_kg = heaviest_lift((old situation).job, (old situation).limits).kg
  claim if suggested_kg > 0 or not situation.job.lot().is_one_piece {
    situation.lift_kg() == suggested_kg
  }

  // At every moment that can then be shown, she's within the limits and her deck edge is dry. From
  // full reach on, the crane has room.
  claim every progress: Progress {
    if suggested_kg > 0 {
      is_safe_at(situation.job, situation.limits, situation.lift_kg(), progress)
    }
  }

  situation.asked_kg = heaviest_lift(situation.job, situation.limits).kg
  prove every progress: Progress {
    if situation.asked_kg > 0 {
      is_safe_at(situation.job, situation.limits, situation.asked_kg, progress)
    }
  } by {
    is_safe_throughout(situation.job, situation.limits, situation.asked_kg, progress)
  }
}

spec fn is_safe_at(job: Job, limits: Limits, kg: Int, progress: Progress) -> Bool {
  condition = condition_at(job, kg, progress)
  is_within(job.ship.hull, condition, limits)
    and stays_dry_as_drawn(job.ship, condition)
    and (progress < Step.swung_out.progress or has_room(job.ship, condition))
}

proof fn is_safe_throughout(job: Job, limits: Limits, kg: Int, progress: Progress) {
  require is_allowed(job, limits, kg)
  claim is_safe_at(job, limits, kg, progress)

  swing.the_ends_are_worst(job, limits, kg, 0)
  prove swing.handing_over(job, kg, 0) == hanging(job, kg, job.ship.tip_offset())
  prove swing.handing_over(job, kg, kg) == landed(job, kg)
  stability.any_limits_keep_the_deck_dry(job.ship.hull, condition_at(job, kg, progress), limits)
}
