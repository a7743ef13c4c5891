import ./fleet { cramped_situation, likely_situation }
import ./samples { balanced, coaster, limits }
import ./ship { PackWeight }

// With everything stowed, her weight × GM is 1818.33 tonne-metres, and her weight × BM 3416.67.
const timber = Job { ship: coaster, chosen: 1 }

test "the heaviest lift takes her to the chosen angle, to the kilogram" {
  // With t = tan 5°, 10 w = t × (1818.33 − 7 w + (3416.67 − 213.33) t² ÷ 2).
  expect heaviest_lift(timber, limits)
    == Suggestion { kg: 15_091, obstacle: :breach(:full_reach, :heel) }
}

test "a list away from the crane allows more" {
  var job = timber
  job.ship.lots[1].offset = -0.5
  expect heaviest_lift(job, limits).kg == 18_911
}

test "the deck edge stops a deep ship short of the angle" {
  var job = timber
  job.ship.lots[0].kg = 1_015_000
  expect heaviest_lift(job, limits)
    == Suggestion { kg: 8_879, obstacle: :breach(:full_reach, :deck_edge) }
}

test "the least GM is kept from the moment of picking up" {
  // 1818.33 − 7 w = 2 × 820.
  expect heaviest_lift(timber, Limits { ..limits, heel: 20, gm: 2 })
    == Suggestion { kg: 25_476, obstacle: :breach(:pick_up, :stability) }
}

test "picking up can make a list worse, though the swing would cure it" {
  var job = timber
  job.ship.lots[0].offset = -0.25
  job.ship.lots[1].offset = -0.5
  expect heaviest_lift(job, limits) == Suggestion { kg: 16_581, obstacle: :breach(:pick_up, :heel) }
}

test "landing a load that balanced her can be the limit" {
  var job = timber
  job.ship.lots[0].offset = -1
  job.ship.lots[1].offset = 2.8
  expect heaviest_lift(job, limits) == Suggestion { kg: 15_834, obstacle: :breach(:landing, :heel) }
}

test "no more is suggested than the crane is rated for, or than there is" {
  var job = timber
  job.ship.crane.rating = 9_000
  expect heaviest_lift(job, limits) == Suggestion { kg: 9_000, obstacle: :crane_rating }
  job.ship.lots[1].kg = 8_000
  expect heaviest_lift(job, limits) == Suggestion { kg: 8_000, obstacle: :no_more_cargo }
  job.ship.lots[1].kg = 0
  expect heaviest_lift(job, limits) == Suggestion { kg: 0, obstacle: :no_more_cargo }
}

test "nothing is suggested for cargo that's as high as the crane's tip" {
  var job = timber
  job.ship.lots[1].height = 12
  expect heaviest_lift(job, limits) == Suggestion { kg: 0, obstacle: :tip_too_low }
}

test "nothing is suggested for a ship that's unstable, listing too far or sunk" {
  var job = timber
  job.ship.lots[0].height = 7
  expect heaviest_lift(job, limits) == Suggestion { kg: 0, obstacle: :breach(:pick_up, :stability) }
  job = timber
  job.ship.lots[0].offset = -0.5
  expect heaviest_lift(job, limits) == Suggestion { kg: 0, obstacle: :breach(:pick_up, :heel) }
  job.ship.lots[0].kg = 2_000_000
  expect heaviest_lift(job, limits) == Suggestion { kg: 0, obstacle: :breach(:pick_up, :deck_edge) }
}

// Tries every weight, from the top down.
fn heaviest_by_trying_all(job: Job, allowed: Limits) -> Int {
  for kg in reverse 1..=min(job.lot().kg, job.ship.crane.rating) {
    if obstacle(job, allowed, kg) is none { return kg }
  }

  0
}

test "a heavy lift is found though lighter ones can't be landed" {
  (job, wide) = (Job { ship: balanced, chosen: 0 }, Limits { ..limits, heel: 20 })
  expect obstacle(job, wide, 68_202) is none and obstacle(job, wide, 170_000) is none
  expect obstacle(job, wide, 68_203) == some(:breach(:landing, :deck_edge))
  expect heaviest_lift(job, wide).kg == heaviest_by_trying_all(job, wide)

  // If the crane isn't rated for any of the heavy ones, the lighter one is still found.
  var weak = job
  weak.ship.crane.rating = 100_000
  found = heaviest_lift(weak, wide)
  expect found.kg == heaviest_by_trying_all(weak, wide) and 68_202 <= found.kg < 68_300
}

test "a piece is suggested whole or not at all, and is too heavy by what would be left" (
  seed: u32,
) {
  situation = likely_situation(seed)
  var job = situation.job
  job.ship.lots[job.chosen].kg /= each(1, 20)
  (whole, divisible) = (job.lot().kg, heaviest_lift(job, situation.limits))
  job.ship.lots[job.chosen].is_one_piece = true
  piece = heaviest_lift(job, situation.limits)
  if divisible.kg == whole {
    expect piece == divisible
  } else {
    expect piece.kg == 0 and some(piece.obstacle) == obstacle(job, situation.limits, whole)
    expect piece.excess_kg == if divisible.kg > 0 { some(whole - divisible.kg) } else { none }
  }
}

test "a piece may go whole though part of it couldn't be landed" {
  var job = Job { ship: balanced, chosen: 0 }
  job.ship.lots[0] = Lot { ..balanced.lots[0], kg: 170_000, is_one_piece: true }
  job.ship.lots.push(Lot { ..balanced.lots[0], kg: balanced.lots[0].kg - 170_000 })
  wide = Limits { ..limits, heel: 20 }
  expect obstacle(job, wide, 110_000) is not none
  expect heaviest_lift(job, wide) == Suggestion { kg: 170_000, obstacle: :no_more_cargo }
}

fn in_packs(take job: Job, pack_kg: PackWeight) -> Job {
  var packed = job
  packed.ship.lots[packed.chosen].pack_kg = pack_kg
  packed
}

test "a suggestion comes down to whole packs, with the reason against a pack more" {
  too_far = Obstacle.breach(:full_reach, :heel)
  for (pack_kg, kg) in [(2, 15_090), (1_000, 15_000), (15_091, 15_091), (15_092, 0)] {
    expect heaviest_lift(in_packs(timber, pack_kg), limits) == Suggestion { kg, obstacle: too_far }
  }

  // It's the angle that stops a kilogram more, but the rating that stops a pack more.
  var job = in_packs(timber, 7_000)
  job.ship.crane.rating = 20_999
  expect heaviest_lift(job, limits) == Suggestion { kg: 14_000, obstacle: :crane_rating }

  // With less than that pack aboard, it's all of the lot that's asked about.
  job.ship.lots[1].kg = 20_999
  expect heaviest_lift(job, limits) == Suggestion { kg: 14_000, obstacle: too_far }
  expect heaviest_lift(in_packs(job, 500_000), limits) == Suggestion { kg: 0, obstacle: too_far }
}

test "all of a lot is suggested with its odd kilograms, even if it's less than a pack" {
  var job = in_packs(timber, each(7_000, 500_000))
  kg = each(0, 1, 7_000, 7_001, 15_000)
  job.ship.lots[1].kg = kg
  expect heaviest_lift(job, limits) == Suggestion { kg, obstacle: :no_more_cargo }
}

test "packs that can't be landed are passed over, though the loose answer would hold them" {
  (job, wide) = (Job { ship: balanced, chosen: 0 }, Limits { ..limits, heel: 20 })
  expect heaviest_lift(job, wide).kg == 176_266
  expect obstacle(job, wide, 120_000) is not none and obstacle(job, wide, 100_000) is not none
  expect heaviest_lift(in_packs(job, 60_000), wide)
    == Suggestion { kg: 60_000, obstacle: :breach(:landing, :deck_edge) }
  expect heaviest_lift(in_packs(job, 100_000), wide)
    == Suggestion { kg: 0, obstacle: :breach(:landing, :deck_edge) }
}

// Lists every load that the crew could hook on, and tries them from the top down.
fn suggest_by_trying_all(job: Job, allowed: Limits) -> Suggestion {
  lot = job.lot()
  var loads = List<Int>(), against = Obstacle.no_more_cargo
  for kg in 0..lot.kg by lot.pack_kg { loads.push(kg) }
  loads.push(lot.kg)
  for kg in reverse loads[1..] {
    against = obstacle(job, allowed, kg) else return Suggestion { kg, obstacle: against }
  }

  Suggestion { kg: 0, obstacle: against }
}

type Pallet = Int where 200 <= it <= 90_000

test "the suggestion in packs is the one that trying every load finds" (seed: u32, pallet: Pallet) {
  set_time_limit(2m)
  situation = if seed % 2 == 0 { likely_situation(seed / 2) } else { cramped_situation(seed / 2) }
  var job = in_packs(situation.job, pallet / each(1, 10))
  job.ship.lots[job.chosen].kg /= each(1, 20)
  expect heaviest_lift(job, situation.limits) == suggest_by_trying_all(job, situation.limits)
}

test "so it is on a ship that can land light and heavy loads, but none between" (pallet: Pallet) {
  job = in_packs(Job { ship: balanced, chosen: 0 }, pallet * each(1, 2))
  wide = Limits { ..limits, heel: 20 }
  expect heaviest_lift(job, wide) == suggest_by_trying_all(job, wide)
}

test "a piece ignores its weight per pack" (seed: u32, pack_kg: PackWeight) {
  situation = likely_situation(seed)
  var job = situation.job
  job.ship.lots[job.chosen].kg /= each(1, 20)
  job.ship.lots[job.chosen].is_one_piece = true
  expect heaviest_lift(in_packs(job, pack_kg), situation.limits)
    == heaviest_lift(job, situation.limits)
}
