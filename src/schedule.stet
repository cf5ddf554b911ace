// A schedule is a list of rows in order of period. A period in which nothing moves needs no row.
import ./balance { Balance }
import ./legacy { PeriodId }
import ./money { CatchUp, Difference, Money }

// An asset's balance at the end of a period. `rounding` and `catch_up` are the parts of that
// period's depreciation that make up for a difference in earlier ones.
pub data Row { period: PeriodId, balance: Balance, rounding: Difference = 0, catch_up: CatchUp = 0 }

// No period has two rows, and none comes after a later one.
pub spec fn ascends(rows: [Row]) -> Bool {
  every later in 0..rows.size {
    every earlier in 0..later { rows[earlier].period < rows[later].period }
  }
}

// The balance at the end of a period is that of the last row up to it.
pub spec fn standing(rows: [Row], period: Int) -> Balance {
  last = rows.last() else return Balance.zero()
  if last.period <= period { last.balance } else { standing(rows[..rows.size - 1], period) }
}

pub fn is_in_order(rows: [Row]) -> Bool {
  claim result == ascends(rows)

  every at in 1..rows.size { rows[at - 1].period < rows[at].period }
}

pub fn balance_at(rows: [Row], period: Int) -> Balance {
  proved require ascends(rows)
  claim result == standing(rows, period)

  count = count_through(rows, period)
  if count == 0 { Balance.zero() } else { rows[count - 1].balance }
}

// What happened to an asset over some periods. `charge` is the depreciation apart from adjustments.
pub data Movement {
  opening: Money,
  added: Money,
  charge: Money,
  rounding: Money,
  catch_up: Money,
  disposed: Money,
  remaining: Money,
}

pub fn Movement.depreciation(self) -> Money { @charge + @rounding + @catch_up }

pub spec fn Movement.leads(self, from: Balance, to: Balance) -> Bool {
  @opening == from.remaining
    and from.cost + @added == to.cost
    and from.charged + @charge + @rounding + @catch_up == to.charged
    and from.disposed + @disposed == to.disposed
    and @remaining == to.remaining
}

// Covers the periods from `first` to `last`, including both.
pub fn movement(rows: [Row], first: PeriodId, last: PeriodId) -> Movement {
  require first <= last
  proved require ascends(rows)

  // Each line of a report adds up.
  claim result.opening + result.added == result.depreciation() + result.disposed + result.remaining

  // Each amount is in its own column.
  spec covered = rows.filter(row => first <= row.period <= last)
  claim result.leads(standing(rows, first - 1), standing(rows, last))
  claim result.rounding.units == covered.sum(row => row.rounding.units)
  claim result.catch_up.units == covered.sum(row => row.catch_up.units)

  (before, after) = (balance_at(rows, first - 1), balance_at(rows, last))
  within_span = rows[count_through(rows, first - 1)..count_through(rows, last)]
  proof filter_keeps_run(
    rows,
    count_through(rows, first - 1),
    count_through(rows, last),
    row => first <= row.period <= last,
  )
  rounding = within_span.sum(row => row.rounding)
  catch_up = within_span.sum(row => row.catch_up)
  Movement {
    opening: before.remaining,
    added: after.cost - before.cost,
    charge: after.charged - before.charged - rounding - catch_up,
    rounding,
    catch_up,
    disposed: after.disposed - before.disposed,
    remaining: after.remaining,
  }
}

fn count_through(rows: [Row], period: Int) -> Int {
  proved require ascends(rows)
  claim 0 <= result <= rows.size
  claim every at, row in rows { (at < result) == (row.period <= period) }

  rows.partition_point(row => row.period <= period)
}

// If the rows that pass a filter are all side by side, it gives that slice.
proof fn filter_keeps_run(rows: [Row], start: Int, end: Int, passes: fn(Row) -> Bool) {
  require 0 <= start <= end <= rows.size
  require every at, row in rows { passes(row) == (start <= at < end) }
  claim rows.filter(passes) == rows[start..end]

  filter_none(rows[..start], passes)
  filter_all(rows[start..end], passes)
  filter_none(rows[end..], passes)  // These three parts make up the list.
}

// A period ends at its row's balance, or if it has no row, where the period before it did.
pub proof fn standing_follows_rows(rows: [Row], period: Int) {
  require ascends(rows)
  claim every row in rows {
    row.period != period or standing(rows, period) == row.balance
  }

  claim (any row in rows { row.period == period })
    or standing(rows, period) == standing(rows, period - 1)
}

pub proof fn later_rows_are_ignored(rows: [Row], later: [Row], period: Int) {
  require every row in later { row.period > period }
  claim standing(rows + later, period) == standing(rows, period)
}

pub proof fn dropped_rows_are_ignored(rows: [Row], through: Int) {
  claim every period: Int {
    period > through
      or standing(rows.filter(row => row.period <= through), period) == standing(rows, period)
  }
}
