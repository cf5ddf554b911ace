import ./adoption { adopted_history }
import ./depreciation
import ./samples { lathe }

test "the old rounding is added to the first open period's charge" {
  history = adopted_history(lathe, :yearly, 2021)
  expect history.closed.map(row => row.balance.charged) == [33.33, 66.66]

  rows = history.open_rows(depreciation.calculate(lathe, 12), 2021)
  expect rows.map(row => (row.period, row.rounding, row.catch_up, row.balance.remaining))
    == [(2022, 0.01, 0, 0)]
}

test "a cent that was left on a finished asset is charged in the first open period" {
  rows = adopted_history(lathe, :yearly, 2025).open_rows(depreciation.calculate(lathe, 12), 2025)
  expect rows.map(row => (row.period, row.rounding, row.balance.remaining)) == [(2026, 0.01, 0)]
}
