import ./legacy { OldAsset, Pattern }
import ./money { Money, max_amount }
import ./old_schedule
import ./schedule { balance_at }

fn asset(cost: Amount, life_months: LifeMonths) -> Asset {
  Asset { first_period: 2020, cost, final_value: 0, life_months, declining_rate: none }
}

// Lists each period's charge, for yearly periods unless the test says otherwise.
fn charges(asset: Asset, period_months: PeriodMonths = 12) -> Text {
  rows = calculate(asset, period_months)
  var texts = List<Text>()
  for period in asset.first_period..=rows[rows.size - 1].period {
    texts.push("{balance_at(rows, period).charged - balance_at(rows, period - 1).charged}")
  }

  texts.join(" ")
}

test "equal charges spread the odd cents, and end at the final value" {
  expect charges(asset(100, 36)) == "33.33 33.34 33.33"
  expect charges(Asset { ..asset(250, 9), final_value: 50 }, 3) == "66.67 66.66 66.67"
  expect charges(asset(1000, 30)) == "400.00 400.00 200.00"
  expect charges(asset(0.02, 60)) == "0.00 0.01 0.00 0.01"
}

test "declining charges turn equal when that's more, and stop at the final value" {
  van = Asset { ..asset(10_000, 60), declining_rate: 40 }
  expect charges(van) == "4000.00 2400.00 1440.00 1080.00 1080.00"
  expect charges(Asset { ..van, final_value: 3000 }) == "4000.00 2400.00 600.00"
  expect charges(van, 3).starts_with("1000.00 900.00 810.00 ")
}

test "an asset with nothing to charge still has its first row" {
  expect charges(Asset { ..asset(500, 60), final_value: 500 }) == "0.00"
  expect charges(asset(0, 60)) == "0.00"
}

test "the largest amounts don't overflow" {
  expect charges(Asset { ..asset(max_amount, 24), declining_rate: 1200 }) == "9999999999999.99"
  expect charges(asset(max_amount, 36)) == "3333333333333.33 3333333333333.33 3333333333333.33"
}

type ShortLife = Int where 1 <= it <= 600

// This is what justifies calling the whole difference "rounding".
test "the old module is never more than a cent a period away" (
  a: Amount,
  b: Amount,
  life_months: ShortLife,
  declining_rate: Rate?,
  pattern: Pattern,
) {
  (first_period, cost, final_value) = (2020, max(a, b), min(a, b))
  new_rows = calculate(
    Asset { first_period, cost, final_value, life_months, declining_rate },
    pattern.months,
  )
  old_rows = old_schedule.calculate(pattern, OldAsset {
    first_period,
    cost,
    final_value,
    life_months,
    declining_rate,
    sold_in: none,
  })

  for periods in 1..=life_months + 1 {
    period = first_period + periods - 1
    gap = balance_at(new_rows, period).charged - balance_at(old_rows, period).charged
    expect gap.abs() <= Money.units(periods)
  }
}
