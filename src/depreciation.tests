import ./balance { Share }
import ./legacy { OldAsset, Pattern }
import ./money { Money, max_amount }
import ./old_schedule
import ./samples { Sample, half }
import ./schedule { balance_at }

fn asset(cost: Amount, life_months: LifeMonths) -> Asset {
  Asset { first_period: 2020, cost, final_value: 0, life_months, declining_rate: none }
}

// Lists each period's charge, for yearly periods unless the test says otherwise.
fn charges(asset: Asset, period_months: PeriodMonths = 12) -> Text {
  rows = calculate(asset, period_months)
  var texts = List<Text>()
  for period in asset.first_period..=rows[rows.size - 1].period {
    texts.push("{balance_at(rows, period).charged - balance_at(rows, period - 1).charged}")
  }

  texts.join(" ")
}

test "equal charges spread the odd cents, and end at the final value" {
  expect charges(asset(100, 36)) == "33.33 33.34 33.33"
  expect charges(Asset { ..asset(250, 9), final_value: 50 }, 3) == "66.67 66.66 66.67"
  expect charges(asset(1000, 30)) == "400.00 400.00 200.00"
  expect charges(asset(0.02, 60)) == "0.00 0.01 0.00 0.01"
}

test "declining charges turn equal when that's more, and stop at the final value" {
  van = Asset { ..asset(10_000, 60), declining_rate: 40 }
  expect charges(van) == "4000.00 2400.00 1440.00 1080.00 1080.00"
  expect charges(Asset { ..van, final_value: 3000 }) == "4000.00 2400.00 600.00"
  expect charges(van, 3).starts_with("1000.00 900.00 810.00 ")
}

test "an asset with nothing to charge still has its first row" {
  expect charges(Asset { ..asset(500, 60), final_value: 500 }) == "0.00"
  expect charges(asset(0, 60)) == "0.00"
}

test "the largest amounts don't overflow" {
  expect charges(Asset { ..asset(max_amount, 24), declining_rate: 1200 }) == "9999999999999.99"
  expect charges(asset(max_amount, 36)) == "3333333333333.33 3333333333333.33 3333333333333.33"
}

fn Asset.after(self, period: PeriodId, change: Change) -> Asset {
  Asset { ..self, events: @events + [Event { period, change }] }
}

test "an improvement is spread over the life that's left, or charged at once if none is" {
  expect charges(asset(1000, 48).after(2022, :improvement(300))) == "250.00 250.00 400.00 400.00"
  expect charges(asset(100, 12).after(2022, :improvement(30))) == "100.00 0.00 30.00"
  expect charges(asset(100, 12).after(2022, :improvement(30)).after(2022, :revised_life(48)))
    == "100.00 0.00 15.00 15.00"
}

test "a revised life changes only the charges from its period on" {
  expect charges(asset(900, 36).after(2021, :revised_life(60)))
    == "300.00 150.00 150.00 150.00 150.00"
  expect charges(asset(1000, 60).after(2022, :revised_life(each(1, 36)))) == "200.00 200.00 600.00"
}

test "a partial disposal takes its share of the remaining value and of the final value" {
  quarter = Share { part: 1, whole: 4 }
  desks = Asset { ..asset(1200, 48), final_value: 200 }.after(2022, :disposal(quarter, 0))
  expect charges(desks) == "250.00 250.00 187.50 187.50"

  last = balance_at(calculate(desks, 12), 2030)
  expect (last.disposed, last.remaining) == (175, 150)
}

test "a whole disposal ends the schedule, with no charge in its period" {
  sold = asset(900, 36).after(2021, :disposal(balance.everything, 0))
  expect charges(sold) == "300.00 0.00"
  expect balance_at(calculate(sold, 12), 2021).disposed == 600
}

test "a revised final value changes only the charges from its period on" {
  van = Asset { ..asset(1000, 48), final_value: 200 }
  expect charges(van.after(2022, :revised_final_value(400))) == "200.00 200.00 100.00 100.00"
  expect charges(van.after(2022, :revised_final_value(0))) == "200.00 200.00 300.00 300.00"
  expect charges(van.after(2021, :revised_final_value(500)).after(2023, :revised_final_value(0)))
    == "200.00 100.00 100.00 600.00"
  expect charges(van.after(2025, :revised_final_value(50)))
    == "200.00 200.00 200.00 200.00 0.00 150.00"
}

test "declining charges stop at a higher final value, and start again for a lower one" {
  van = Asset { ..asset(10_000, 60), declining_rate: 40 }.after(2021, :revised_final_value(5000))
  expect charges(van) == "4000.00 1000.00"
  expect charges(van.after(2023, :revised_final_value(2000)))
    == "4000.00 1000.00 0.00 2000.00 1000.00"
}

test "a later disposal shrinks a revised final value, even in the same period" {
  revised = asset(1000, 48).after(2021, :revised_final_value(300))
  expect charges(revised.after(2021, :disposal(half, 0))) == "250.00 75.00 75.00 75.00"
  expect charges(revised.after(2022, :disposal(half, 0))) == "250.00 150.00 75.00 75.00"
}

test "a final value may be raised to the value remaining, and then nothing moves" {
  van = asset(1000, 48)
  expect calculate(van.after(2022, :revised_final_value(500)), 12) == calculate(van, 12)[..2]
  expect try_calculate(van.after(2022, :revised_final_value(500.01)), 12) fails FinalValueTooHigh {
    period: 2022,
    final_value: 500.01,
    remaining: 500,
  }
}

test "a final value is too high only if it still is after its period's other events" {
  raised = asset(1000, 48).after(2022, :revised_final_value(600))
  expect charges(raised.after(2022, :improvement(300))) == "250.00 250.00 100.00 100.00"
  expect charges(raised.after(2022, :revised_final_value(400))) == "250.00 250.00 50.00 50.00"
  expect try_calculate(raised.after(2022, :disposal(half, 0)), 12) fails FinalValueTooHigh {
    period: 2022,
    final_value: 300,
    remaining: 250,
  }

  expect try_calculate(raised.after(2023, :improvement(300)), 12) fails FinalValueTooHigh {
    period: 2022,
    ..,
  }
}

type ShortLife = Int where 1 <= it <= 600

// This is what justifies calling the whole difference "rounding".
test "the old module is never more than a cent a period away" (
  a: Amount,
  b: Amount,
  life_months: ShortLife,
  declining_rate: Rate?,
  pattern: Pattern,
) {
  (first_period, cost, final_value) = (2020, max(a, b), min(a, b))
  new_rows = calculate(
    Asset { first_period, cost, final_value, life_months, declining_rate },
    pattern.months,
  )
  old_rows = old_schedule.calculate(pattern, OldAsset {
    first_period,
    cost,
    final_value,
    life_months,
    declining_rate,
    sold_in: none,
  })

  for periods in 1..=life_months + 1 {
    period = first_period + periods - 1
    gap = balance_at(new_rows, period).charged - balance_at(old_rows, period).charged
    expect gap.abs() <= Money.units(periods)
  }
}

fn nearest(numerator: Int, denominator: Int) -> Int {
  (2 * numerator + denominator) / (2 * denominator)
}

// A plain version, in cents. At each change it writes out a fresh plan of equal charges, one for
// each period of the life that's left. Returns (cost, charged, disposed, remaining) for each
// period, up to any that starts below its final value.
fn model(asset: Asset, months: Int, periods: Int) -> List<(Int, Int, Int, Int)> {
  var cost = Int(asset.cost.units), charged = 0, disposed = 0, floor = Int(asset.final_value.units)
  var life = Int(asset.life_months), plan = List<Int>(), needs_plan = true
  var balances = List<(Int, Int, Int, Int)>()
  for done in 0..periods {
    for event in asset.events.filter(event => event.period == asset.first_period + done) {
      needs_plan = true
      match event.change {
        :improvement(amount) => cost += amount.units
        :revised_life(revised) => life = revised
        :revised_final_value(amount) => floor = amount.units
        :disposal(share, _) => {
          disposed = cost
            - charged
            - nearest((cost - charged - disposed) * (share.whole - share.part), share.whole)
          floor = nearest(floor * (share.whole - share.part), share.whole)
        }
      }
    }

    value = cost - charged - disposed
    if value < floor { break }

    if needs_plan {
      left = max(life - done * months, 1)
      plan = []
      for used in 0..left by months {
        plan.push(nearest((value - floor) * min(used + months, left), left) - plan.sum())
      }
    }

    equal = if plan.is_empty() { 0 } else { plan.remove(0) }
    declining =
      min(nearest(value * (asset.declining_rate?.units else 0) * months, 12_000_000), value - floor)
    needs_plan = declining > equal
    charged += max(equal, declining)
    balances.push((cost, charged, disposed, cost - charged - disposed))
  }

  balances
}

test "the schedule matches a plain version" (sample: Sample, pattern: Pattern) {
  accepted = sample.asset(pattern)
  (rows, balances) = (calculate(accepted, pattern.months), model(accepted, pattern.months, 80))
  expect balances.size == 80
  for done, expected in balances {
    found = balance_at(rows, accepted.first_period + done)
    expect (found.cost.units, found.charged.units, found.disposed.units, found.remaining.units)
      == expected
  }

  // A period has a row only if something moves, or it's the first.
  var distinct = copy balances
  distinct.dedup()
  expect rows.size == distinct.size
}

test "a final value is refused just where the plain version falls below it" (
  sample: Sample,
  pattern: Pattern,
) {
  entered = sample.as_entered()
  reached = model(entered, pattern.months, 80).size
  _ = try_calculate(entered, pattern.months) catch refused {
    expect refused.period == entered.first_period + reached
    return
  }

  expect reached == 80
}
