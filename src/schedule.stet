// A schedule is a list of rows in order of period. A period in which nothing moves needs no row.
import ./balance { Balance }
import ./legacy { PeriodId }
import ./money { CatchUp, Difference, Money }

// An asset's balance at the end of a period. `rounding` and `catch_up` are the parts of that
// period's depreciation that make up for a difference in earlier ones.
pub data Row { period: PeriodId, balance: Balance, rounding: Difference = 0, catch_up: CatchUp = 0 }

pub fn is_in_order(rows: [Row]) -> Bool {
  every at in 1..rows.size { rows[at - 1].period < rows[at].period }
}

pub fn balance_at(rows: [Row], period: Int) -> Balance {
  count = count_through(rows, period)
  if count == 0 { Balance.zero() } else { rows[count - 1].balance }
}

// What happened to an asset over some periods. `charge` is the depreciation apart from adjustments.
pub data Movement {
  opening: Money,
  added: Money,
  charge: Money,
  rounding: Money,
  catch_up: Money,
  disposed: Money,
  remaining: Money,
}

pub fn Movement.depreciation(self) -> Money { @charge + @rounding + @catch_up }

// Covers the periods from `first` to `last`, including both.
pub fn movement(rows: [Row], first: PeriodId, last: PeriodId) -> Movement {
  require first <= last

  // Each line of a report adds up.
  claim result.opening + result.added == result.depreciation() + result.disposed + result.remaining

  (before, after) = (balance_at(rows, first - 1), balance_at(rows, last))
  within_span = rows[count_through(rows, first - 1)..count_through(rows, last)]
  rounding = within_span.sum(row => row.rounding)
  catch_up = within_span.sum(row => row.catch_up)
  Movement {
    opening: before.remaining,
    added: after.cost - before.cost,
    charge: after.charged - before.charged - rounding - catch_up,
    rounding,
    catch_up,
    disposed: after.disposed - before.disposed,
    remaining: after.remaining,
  }
}

fn count_through(rows: [Row], period: Int) -> Int {
  rows.partition_point(row => row.period <= period)
}
