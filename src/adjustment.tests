import ./asset { Asset, Event }
import ./balance { everything }
import ./books { Books }
import ./legacy { Calendar, PeriodId }
import ./samples { lathe }

// Adopts one version of an asset, and then finds the adjustment that another version needs.
fn adjustment_for(adopted: Asset, now: Asset, closed_through: PeriodId) -> Adjustment {
  calendar = Calendar { pattern: :yearly, end_month: 12, end_day: 31, week_end: 6 }
  books = Books.adopt(Map.of_pairs([("lathe", adopted)]), calendar, closed_through)
  books.proposed_adjustment("lathe", now)
}

test "an improvement in a closed period is caught up apart from the rounding" {
  improved = Asset { ..lathe, events: [Event { period: 2021, change: :improvement(50) }] }
  expect adjustment_for(each(lathe, improved), improved, 2021)
    == Adjustment { cost: 50, rounding: 0.01, catch_up: 25 }
}

test "a corrected cost isn't passed off as rounding" {
  expect adjustment_for(lathe, Asset { ..lathe, cost: 70 }, 2020)
    == Adjustment { cost: -30, catch_up: -10 }
}

test "a final value that's raised above the closed balance writes depreciation back" {
  expect adjustment_for(lathe, Asset { ..lathe, final_value: 70 }, 2021)
    == Adjustment { rounding: 0.01, catch_up: -46.67 }
}

test "the old module knew of a whole disposal, so only its rounding moves" {
  sold = Asset { ..lathe, events: [Event { period: 2022, change: :disposal(everything, 0) }] }
  expect adjustment_for(sold, sold, 2023) == Adjustment { rounding: 0.01, disposed: -0.01 }
}

test "an asset that's bought in an open period needs no adjustment" {
  expect adjustment_for(lathe, lathe, 2019).is_zero()
}
