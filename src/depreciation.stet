// The new charges. An asset's schedule is worked out from its facts alone, as if no period were
// closed.
part proofs/progress

import ./asset { Asset, Change, Event }
import ./balance { Balance }
import ./final_value_limit { FinalValueTooHigh }
import ./legacy { LifeMonths, PeriodId }
import ./money { Amount, Rate }
import ./proofs/figures {
  before_charge, final_value, has_cost_and_enough_value, has_cost_and_final_value, moves_by,
  total_cost,
}
import ./proofs/plan {
  Plan, declining_part, equal_total, finished_plan_stands, later_events_wait, planned,
}
import ./schedule { Row, ascends, standing }

pub type PeriodMonths = Int where 1 <= it <= 12

pub fn calculate(asset: Asset, period_months: PeriodMonths) -> List<Row> {
  try_calculate(asset, period_months) catch _ {
    panic("the register refuses a final value that's too high")
  }
}

pub fn try_calculate(asset: Asset, period_months: PeriodMonths) -> List<Row> {
  // A Balance adds up to its cost and keeps above its final value. These are the right two amounts.
  claim if succeeds {
    every row in result {
      has_cost_and_final_value(row.balance, asset, asset.events, row.period)
    }
  }

  // That holds in the periods with no row too, so no event is passed over.
  claim every period: Int {
    if succeeds and period >= asset.first_period {
      has_cost_and_enough_value(standing(result, period), asset, asset.events, period)
    }
  }

  // Each charge is the one that the asset's method gives, after that period's events.
  claim every period: Int {
    if succeeds and period >= asset.first_period {
      planned(asset, period_months, period).gives(standing(result, period))
    }
  }

  claim every period: Int {
    if succeeds and period < asset.first_period { standing(result, period) == Balance.zero() }
  }

  // A refusal has its period's real amounts, and is only for a final value that's too high.
  claim if fails FinalValueTooHigh { period, final_value: revised, remaining } {
    spec due = planned(asset, period_months, period - 1).after_all(asset.events, period)
    period >= asset.first_period
      and remaining.units == due.remaining
      and revised.units == due.final_value
      and revised > remaining
  }

  // Value is disposed of only by a disposal, and by its share.
  claim every period: Int {
    if succeeds and period >= asset.first_period {
      moves_by(standing(result, period - 1), standing(result, period), asset, asset.events, period)
    }
  }

  claim if succeeds {
    every row in result { row.rounding == 0 and row.catch_up == 0 }
  }

  claim if succeeds { ascends(result) }
  claim if succeeds {
    result.first() is some(row) and row.period == asset.first_period
  }

  // Nothing is left uncharged at the end.
  claim if succeeds {
    result.last() is some(row)
      and row.balance.remaining.units
        == final_value(asset.final_value.units, asset.events, Int.max_value())
  }

  balance = Balance.bought(asset.cost, asset.final_value)
  var progress = Progress {
    balance,
    period: asset.first_period,
    life_months: asset.life_months,
    spread: Spread { amount: balance.chargeable(), from_age: 0 },
  }

  for at, event in asset.events {
    invariant progress.has_amounts_for(asset, asset.events[..at])
    invariant progress.has_moved_by(asset, asset.events[..at])
    invariant progress.is_on_plan(asset, period_months, at)

    while progress.period < event.period {
      invariant progress.has_amounts_for(asset, asset.events[..at])
        and progress.period <= event.period
      invariant progress.has_moved_by(asset, asset.events[..at])
      invariant progress.is_on_plan(asset, period_months, at)

      proof later_events_wait(
        planned(asset, period_months, progress.period - 1),
        asset.events,
        at,
        progress.period,
      )
      progress.finish_period(asset.declining_rate, period_months)
      progress.period += 1
    }

    progress.apply(event.change)
  }

  loop {
    invariant progress.has_amounts_for(asset, asset.events)
    invariant progress.has_moved_by(asset, asset.events)
    invariant progress.is_on_plan(asset, period_months, asset.events.size)

    progress.finish_period(asset.declining_rate, period_months)
    if progress.balance.chargeable() == 0 {
      prove every period: Int {
        if period >= progress.period {
          planned(asset, period_months, period).gives(progress.balance)
        }
      } by {
        finished_plan_stands(asset, period_months, progress.period, period)
      }

      return take progress.rows
    }

    progress.period += 1
  }
}

// An amount that's charged in equal parts. Its running total is rounded, and not each part, so the
// rounding never builds up.
data Spread { amount: Amount, from_age: Int }

// An asset during one of its periods. `age` is the months that came before that period.
type Progress {
  balance: Balance,
  period: PeriodId,
  age: Int = 0,
  life_months: LifeMonths,
  spread: Spread,
  // A revised final value waits here until the period's other events have changed what remains.
  revision: Amount? = none,
  rows: List<Row> = [],
}

// Earlier charges stand, and what's left to charge is spread over the life that's left.
fn Progress.apply(edit self, change: Change) {
  claim @plan() == (old self).plan().after(change)

  match change {
    :improvement(amount) => @balance.improve(amount)
    :revised_life(months) => @life_months = months
    :revised_final_value(amount) => @revision = amount
    :disposal(share, _) => {
      @balance.dispose(share)
      @revision = @revision.map(amount => share.leaves(amount))
    }
  }

  @restart_spread()
}

fn Progress.finish_period(edit self, declining_rate: Rate?, period_months: PeriodMonths) {
  proved require every row in @rows { row.period < @period }
  proved require @spread.from_age <= @age
  claim if succeeds {
    @revision is none and @plan() == (old self).plan().after_charge(declining_rate, period_months)
  }

  claim every period: Int {
    if period < @period {
      standing(@rows, period) == standing(old @rows, period)
    } else if succeeds {
      standing(@rows, period).shows_as(@balance)
    }
  }

  @settle_revision()
  @age += period_months
  equal = @equal_charge()
  declining = declining_charge(@balance, declining_rate, period_months)
  @balance.charge(max(equal, declining))
  if declining > equal { @restart_spread() }

  if @rows.last() is some(last) and not @balance.has_moved_since(last.balance) { return }
  @rows.push(Row { period: @period, balance: @balance })
}

fn Progress.settle_revision(edit self) {
  final_value = @revision.take() else return
  if final_value > @balance.remaining {
    fail FinalValueTooHigh { period: @period, final_value, remaining: @balance.remaining }
  }

  @balance.revise(final_value)
  @restart_spread()
}

// What it takes to bring the spread up to date.
fn Progress.equal_charge(self) -> Amount {
  proved require @spread.from_age <= @age
  claim result.units
    == equal_total(@spread.amount.units, @age - @spread.from_age, @life_months - @spread.from_age)
      - (@spread.amount.units - @balance.chargeable().units)

  if @age >= @life_months { return @balance.chargeable() }

  due = @spread.amount.mul_div(@age - @spread.from_age, @life_months - @spread.from_age, :half_up)
    else panic("a spread starts before the present age")
  due - (@spread.amount - @balance.chargeable())
}

fn Progress.restart_spread(edit self) {
  @spread = Spread { amount: @balance.chargeable(), from_age: @age }
}

fn declining_charge(balance: Balance, yearly_rate: Rate?, period_months: PeriodMonths) -> Amount {
  claim result.units == min(
    declining_part(balance.remaining.units, yearly_rate, period_months),
    balance.chargeable().units,
  )

  rate = yearly_rate else return 0
  whole = 12 * Rate(100).units
  part = min(rate.units * period_months, whole)
  min(balance.remaining.mul_div(part, whole, :half_up) else never, balance.chargeable())
}
