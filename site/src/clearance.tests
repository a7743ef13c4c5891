import ./samples { coaster }
import ./ship { Crane }

// At a slope of 0.1, she holds 0.1 × (1758 + 3415 × 0.1² ÷ 2) = 177.5075 tonne-metres.
fn listed(moment_across: Int) -> Loading {
  Loading { kg: 820_000, moment_up: 247_700_000, moment_across, slosh: 166_666 }
}

test "a plumb line that's right on her bilge clears her side" {
  // The tip is 10 m above her keel, and 1 m past her side.
  ship = Ship { ..coaster, crane: Crane { ..coaster.crane, reach: 1, height: 6 } }
  expect fouled(ship, listed(-17_750_750)) is none
  expect fouled(ship, listed(-17_750_751)) == some(:side)
  expect fouled(ship, listed(17_750_751)) is none
}

test "a tip that's just a metre above the sea clears it" {
  // It's 20 m out, and 3 m above the sea when she's upright.
  ship = Ship { ..coaster, crane: Crane { ..coaster.crane, reach: 15, height: 1 } }
  expect fouled(ship, listed(17_750_750)) is none
  expect fouled(ship, listed(17_750_751)) == some(:sea)
  expect fouled(ship, listed(-17_750_751)) is none
}
