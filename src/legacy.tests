// These tests call the real C code, in its sandbox.
import ./money { max_amount }

fn year_ending(pattern: Pattern, end_month: Month, end_day: Day) -> Calendar {
  Calendar { pattern, end_month, end_day, week_end: 6 }
}

fn period_text(calendar: Calendar, day: Str) -> Text {
  date = time.Date.read(day) else panic("that's a date")
  period = Legacy.period(calendar, Legacy.period_of(calendar, date))
  "{period.year}/{period.number} {period.first_day} {period.last_day}"
}

test "a financial year is named for the year in which it ends" {
  june = year_ending(:monthly, 6, 30)
  expect period_text(june, "2025-06-30") == "2025/12 2025-06-01 2025-06-30"
  expect period_text(june, "2025-07-01") == "2026/1 2025-07-01 2025-07-31"
  expect period_text(year_ending(:quarterly, 3, 31), "2025-12-31") == "2026/3 2025-10-01 2025-12-31"
  expect period_text(year_ending(:yearly, 12, 31), "2025-01-01") == "2025/1 2025-01-01 2025-12-31"
}

test "a year that ends with February takes in the leap day" {
  february = year_ending(:yearly, 2, each(28, 29))
  expect period_text(february, "2024-02-29") == "2024/1 2023-03-01 2024-02-29"
  expect period_text(february, "2100-02-28") == "2100/1 2099-03-01 2100-02-28"
}

test "a year may end inside a month" {
  expect period_text(year_ending(:monthly, 4, 5), "2025-04-05") == "2025/12 2025-03-06 2025-04-05"
  expect period_text(year_ending(:monthly, 4, 5), "2025-04-06") == "2026/1 2025-04-06 2025-05-05"
  expect period_text(year_ending(:monthly, 3, 30), "2025-02-28") == "2025/11 2025-01-31 2025-02-28"
}

test "a 4-4-5 year has whole weeks, and its last period takes a 53rd" {
  retail = year_ending(:four_four_five, 9, 30)
  expect period_text(retail, "2022-09-25") == "2023/1 2022-09-25 2022-10-22"
  expect period_text(retail, "2022-12-01") == "2023/3 2022-11-20 2022-12-24"
  expect period_text(retail, "2023-09-30") == "2023/12 2023-08-20 2023-09-30"
  expect period_text(retail, "2024-09-28") == "2024/12 2024-08-25 2024-09-28"
}

test "only the financial years 1000 to 9999 are known" {
  june = year_ending(:yearly, 6, 30)
  expect period_text(june, "0999-07-01") == "1000/1 0999-07-01 1000-06-30"
  expect period_text(june, "9999-06-30") == "9999/1 9998-07-01 9999-06-30"
  expect period_text(june, each("0000-01-01", "0999-06-30", "9999-07-01")) fails OutsideCalendar {}
  expect Legacy.period(
    june,
    each(Int.min_value(), -1, 999, 10_000, Int.max_value()),
  ) fails OutsideCalendar {}
}

test "a 4-4-5 year may begin two calendar years before the one that it's named for" {
  new_year = Calendar { ..year_ending(:four_four_five, 1, 1), week_end: 3 }
  expect period_text(new_year, each("0998-12-27", "0999-01-01")) == "1000/1 0998-12-27 0999-01-23"
}

test "each date is inside its period, and periods have no gap or overlap" (
  calendar: Calendar,
  date: time.Date,
) {
  id = Legacy.period_of(calendar, date) catch _ {
    expect date.year <= 999 or date.year >= 9998
    return
  }

  period = Legacy.period(calendar, id)
  expect period.first_day <= date <= period.last_day
  expect Legacy.period_of(calendar, period.first_day) == id
  expect Legacy.period_of(calendar, period.last_day) == id
  if period.year < 9999 {
    expect Legacy.period(calendar, id + 1).first_day == period.last_day.plus_days(1)
  }
}

// A plain version of the calendar, which takes its dates from std. Returns the closing day that
// comes some months before the end of a financial year.
fn closing_day(calendar: Calendar, year: Int, months_before: Int) -> time.Date {
  month = time.Date.of(year, calendar.end_month, 1)?.plus_months(-months_before)
    else panic("the year is in range")
  common_year = 2001
  ends_months = calendar.end_day >= time.days_in_month(common_year, calendar.end_month)
  size = time.days_in_month(month.year, month.month)
  month.with_day(if ends_months { size } else { min(calendar.end_day, size) })
}

fn days_after(date: time.Date, days: Int) -> time.Date {
  date.plus_days(days) else panic("the year is in range")
}

fn last_week_end(calendar: Calendar, year: Int) -> time.Date {
  var day = closing_day(calendar, year, 0)
  while day.weekday() != calendar.week_end { day = days_after(day, -1) }
  day
}

fn last_days(calendar: Calendar, year: Int) -> List<time.Date> {
  match calendar.pattern {
    :monthly => List.filled_by(12, at => closing_day(calendar, year, 11 - at))
    :quarterly => [9, 6, 3, 0].map(months => closing_day(calendar, year, months))
    :yearly => [closing_day(calendar, year, 0)]
    :four_four_five => {
      start = last_week_end(calendar, year - 1)
      [4, 8, 13, 17, 21, 26, 30, 34, 39, 43, 47].map(weeks => days_after(start, 7 * weeks))
        + [last_week_end(calendar, year)]
    }
  }
}

type KnownYear = Int where 1000 <= it <= 9999

test "a year's periods match a plain version" (calendar: Calendar, any_year: KnownYear) {
  for year in [any_year, 2000, 2024, 2100] {
    for at, last_day in last_days(calendar, year) {
      period = Legacy.period(calendar, Legacy.period_of(calendar, last_day))
      expect (period.year, period.number, period.last_day) == (year, at + 1, last_day)
    }
  }
}

test "a calendar knows its first and last days, and none beyond them" {
  (end_month, end_day): (Month, Day) = each((1, 1), (1, 6), (1, 7), (2, 29), (6, 30), (12, 31))
  calendar = Calendar { pattern: each(Pattern.all), end_month, end_day, week_end: each(1..=7) }
  per_year = 12 / calendar.pattern.months
  day_before = last_days(calendar, 999)[per_year - 1]
  last_day = last_days(calendar, 9999)[per_year - 1]

  expect Legacy.period_of(calendar, day_before) fails OutsideCalendar {}
  expect Legacy.period_of(calendar, days_after(day_before, 1)) == 1000 * per_year
  expect Legacy.period_of(calendar, last_day) == 10_000 * per_year - 1
  if last_day.plus_days(1) is some(day_after) {
    expect Legacy.period_of(calendar, day_after) fails OutsideCalendar {}
  }
}

fn old_asset(cost: Amount, life_months: LifeMonths) -> OldAsset {
  OldAsset {
    first_period: 2020,
    cost,
    final_value: 0,
    life_months,
    declining_rate: none,
    sold_in: none,
  }
}

fn yearly_charges(asset: OldAsset) -> Text {
  Legacy.charges(:yearly, asset).map(entry => "{entry.charge}").join(" ")
}

test "an equal charge is rounded once, which can leave cents behind or cut the last one short" {
  expect yearly_charges(old_asset(100, 36)) == "33.33 33.33 33.33"
  expect yearly_charges(old_asset(200, 36)) == "66.67 66.67 66.66"
}

test "half a cent of an equal charge is rounded up" {
  expect yearly_charges(old_asset(100.01, 24)) == "50.01 50.00"
}

test "a life that ends inside a period has a smaller last charge" {
  expect yearly_charges(old_asset(1000, 30)) == "400.00 400.00 200.00"
}

test "declining charges drop fractions of a cent, and turn equal when that's more" {
  asset = OldAsset { ..old_asset(999.99, 60), declining_rate: 40 }
  expect yearly_charges(asset) == "399.99 240.00 144.00 108.00 108.00"
  expect yearly_charges(OldAsset { ..asset, final_value: 300 }) == "399.99 240.00 60.00 0.00 0.00"
}

test "a disposal takes the remaining value, with no charge in its period" {
  expect Legacy.charges(:yearly, OldAsset { ..old_asset(100, 36), sold_in: 2021 })
    == [OldEntry { charge: 33.33, disposed: 0 }, OldEntry { charge: 0, disposed: 66.67 }]
  expect Legacy.charges(:yearly, OldAsset { ..old_asset(100, 36), sold_in: 2030 }).last()
    == OldEntry { charge: 0, disposed: 0.01 }
}

test "the largest amounts don't overflow" {
  expect yearly_charges(old_asset(max_amount, 12)) == "9999999999999.99"
  expect yearly_charges(OldAsset { ..old_asset(max_amount, 24), declining_rate: 99.9999 })
    == "9999989999999.99 10000000.00"
  expect yearly_charges(OldAsset { ..old_asset(max_amount, 24), declining_rate: 1200 })
    == "9999999999999.99 0.00"
}
