import ./asset { Change, Event }
import ./balance { Share, everything }
import ./money { max_amount }
import ./samples { half }

// The marks of an asset that's worn out by the end of 2020.
fn marks_of(cost: Amount, changes: [(PeriodId, Change)]) -> List<Mark> {
  calculate(Asset {
    first_period: 2020,
    cost,
    final_value: 0,
    life_months: 3,
    declining_rate: none,
    class: "Office",
    events: changes.map(((period, change)) => Event { period, change }),
  })
}

test "a disposal removes cost even from a worn-out asset, and half a cent is kept" {
  marks = marks_of(1200.01, [(2026, :disposal(half, 50))])
  expect holding_at(marks, 2019) == Holding {}
  expect holding_at(marks, each(2020, 2025)) == Holding { class: "Office" }
  expect holding_at(marks, each(2026, 2030))
    == Holding { class: "Office", cost_removed: 600, proceeds: 50 }
}

test "a disposal takes its share of the cost that's held just then" {
  marks = marks_of(100, [
    (2021, :disposal(half, 1)),
    (2021, :improvement(30)),
    (2021, :disposal(half, 2)),
    (2022, :disposal(everything, 4)),
  ])
  expect holding_at(marks, 2021) == Holding { class: "Office", cost_removed: 90, proceeds: 3 }
  expect holding_at(marks, 2022) == Holding { class: "Office", cost_removed: 130, proceeds: 7 }
}

test "the largest amounts and the finest shares don't overflow" {
  nearly_all = Share { part: Int.max_value() - 1, whole: Int.max_value() }
  sliver = Share { part: 1, whole: Int.max_value() }
  marks =
    marks_of(max_amount, [(2020, :disposal(sliver, 0)), (2021, :disposal(nearly_all, max_amount))])
  expect holding_at(marks, 2020).cost_removed == 0
  expect holding_at(marks, 2021)
    == Holding { class: "Office", cost_removed: max_amount, proceeds: max_amount }
}
