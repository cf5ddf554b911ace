// A schedule is a list of rows in order of period. A period in which nothing moves needs no row.
import ./balance { Balance }
import ./legacy { PeriodId }

// An asset's balance at the end of a period.
pub data Row { period: PeriodId, balance: Balance }

pub fn balance_at(rows: [Row], period: Int) -> Balance {
  count = rows.partition_point(row => row.period <= period)
  if count == 0 { Balance.zero() } else { rows[count - 1].balance }
}
