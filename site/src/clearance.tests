import ./samples { coaster, loaded }
import ./ship { Crane }

test "a plumb line that's right on her bilge clears her side" {
  // The tip is 10 m up and 1 m out. At a slope of 0.1 she holds 0.1 × (1758 + 3415 × 0.1² ÷ 2)
  // tonne-metres, once her free surface has brought both figures to whole tonne-metres.
  ship = Ship { ..coaster, crane: Crane { ..coaster.crane, reach: 1, height: 6 } }
  listed = Loading { ..loaded(820, 300), moment_up: 247_700_000, slosh: 166_666 }
  expect fouled(ship, Loading { ..listed, moment_across: -17_750_750 }) is none
  expect fouled(ship, Loading { ..listed, moment_across: -17_750_751 }) == some(:side)
  expect fouled(ship, Loading { ..listed, moment_across: 17_750_751 }) is none
}
