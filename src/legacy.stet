// The firm's old C module, which is in legacy/. legacy.c answers this port.
//
// Nothing is proved about the C code, so its arguments and results have narrow types.
import cli
import time
import ./money { Amount, Rate }

// How a financial year is divided. Each period of a 4-4-5 year counts as one month.
pub table Pattern | months: Int {
  monthly         | 1
  quarterly       | 3
  yearly          | 12
  four_four_five  | 1
}

pub Pattern is cli.Cli { four_four_five as "4-4-5" }

pub type Month = Int where 1 <= it <= 12
pub type Day = Int where 1 <= it <= 31
pub type Weekday = Int where 1 <= it <= 7  // 1 is Monday.

// A client's accounting calendar. If `end_day` is the last of `end_month`, then every period ends
// on the last of its month. A 4-4-5 year ends on the last `week_end` on or before that day.
pub data Calendar { pattern: Pattern, end_month: Month, end_day: Day, week_end: Weekday }

// Periods are numbered consecutively, across years.
pub type PeriodId = Int where 0 <= it <= 120_000

// `year` is the one that has the financial year's `end_day`, and `number` counts from 1 within it.
pub data Period { year: time.Year, number: Month, first_day: time.Date, last_day: time.Date }

// The old module knows the financial years 1000 to 9999.
pub data OutsideCalendar {}

// No life can be longer than the calendar.
pub type LifeMonths = Int where 1 <= it <= 120_000

// All that the old module can be told about an asset. With no rate, its charges are equal.
pub data OldAsset {
  first_period: PeriodId,
  cost: Amount,
  final_value: Amount,
  life_months: LifeMonths,
  declining_rate: Rate?,
  sold_in: PeriodId?,
} where final_value <= cost and first_period <= (sold_in else first_period)

pub data OldEntry { charge: Amount, disposed: Amount }

pub port Legacy {
  period_of(calendar: Calendar, date: time.Date) readonly -> PeriodId fails OutsideCalendar
  period(calendar: Calendar, id: Int) readonly -> Period fails OutsideCalendar

  // Returns an entry for each period, from the asset's first.
  charges(pattern: Pattern, asset: OldAsset) readonly -> List<OldEntry>
}
