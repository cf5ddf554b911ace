// A schedule is a list of rows in order of period. A period in which nothing moves needs no row.
import ./balance { Balance }
import ./legacy { PeriodId }
import ./money { CatchUp, Difference }

// An asset's balance at the end of a period. `rounding` and `catch_up` are the parts of that
// period's depreciation that make up for a difference in earlier ones.
pub data Row { period: PeriodId, balance: Balance, rounding: Difference = 0, catch_up: CatchUp = 0 }

pub fn is_in_order(rows: [Row]) -> Bool {
  every at in 1..rows.size { rows[at - 1].period < rows[at].period }
}

pub fn balance_at(rows: [Row], period: Int) -> Balance {
  count = rows.partition_point(row => row.period <= period)
  if count == 0 { Balance.zero() } else { rows[count - 1].balance }
}
