import ./balance { everything }
import ./depreciation { Event }
import ./samples { lathe }

// Adopts one version of an asset, and then finds the adjustment that another version needs.
fn adjustment_for(adopted: Asset, now: Asset, closed_through: PeriodId) -> Adjustment {
  due = balance_at(depreciation.calculate(now, 12), closed_through)
  History.adopt(adopted, :yearly, closed_through).adjustment(due)
}

test "the old rounding is added to the first open period's charge" {
  history = History.adopt(lathe, :yearly, 2021)
  expect history.closed.map(row => row.balance.charged) == [33.33, 66.66]

  rows = history.open_rows(depreciation.calculate(lathe, 12), 2021)
  expect rows.map(row => (row.period, row.rounding, row.catch_up, row.balance.remaining))
    == [(2022, 0.01, 0, 0)]
}

test "a cent that was left on a finished asset is charged in the first open period" {
  rows = History.adopt(lathe, :yearly, 2025).open_rows(depreciation.calculate(lathe, 12), 2025)
  expect rows.map(row => (row.period, row.rounding, row.balance.remaining)) == [(2026, 0.01, 0)]
}

test "an improvement in a closed period is caught up apart from the rounding" {
  improved = Asset { ..lathe, events: [Event { period: 2021, change: :improvement(50) }] }
  expect adjustment_for(each(lathe, improved), improved, 2021)
    == Adjustment { cost: 50, rounding: 0.01, catch_up: 25 }
}

test "a corrected cost isn't passed off as rounding" {
  expect adjustment_for(lathe, Asset { ..lathe, cost: 70 }, 2020)
    == Adjustment { cost: -30, catch_up: -10 }
}

test "a final value that's raised above the closed balance writes depreciation back" {
  expect adjustment_for(lathe, Asset { ..lathe, final_value: 70 }, 2021)
    == Adjustment { rounding: 0.01, catch_up: -46.67 }
}

test "the old module knew of a whole disposal, so only its rounding moves" {
  sold = Asset { ..lathe, events: [Event { period: 2022, change: :disposal(everything, 0) }] }
  expect adjustment_for(sold, sold, 2023) == Adjustment { rounding: 0.01, disposed: -0.01 }
}

test "an asset that's bought in an open period needs no adjustment" {
  expect adjustment_for(lathe, lathe, 2019).is_zero()
}
