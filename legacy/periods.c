#include "periods.h"

static const int month_lengths[12] = {31, 28, 31, 30, 31, 30, 31, 31, 30, 31, 30, 31};

static int days_in_month(int year, int month) {
  int is_leap = year % 4 == 0 && (year % 100 != 0 || year % 400 == 0);
  return month_lengths[month - 1] + (month == 2 && is_leap);
}

/* Day 1 is Monday, 1 January of the year 1. */
static long day_number(int year, int month, int day) {
  long past = year - 1;
  long days = past * 365 + past / 4 - past / 100 + past / 400 + day;
  for (int earlier = 1; earlier < month; earlier++) days += days_in_month(year, earlier);
  return days;
}

static struct fa_date date_of(long day) {
  struct fa_date date = {(int)(day / 366), 1, 1};
  while (day_number(date.year + 1, 1, 1) <= day) date.year++;

  day -= day_number(date.year, 1, 1);
  while (day >= days_in_month(date.year, date.month)) {
    day -= days_in_month(date.year, date.month);
    date.month++;
  }

  date.day += (int)day;
  return date;
}

static int periods_per_year(const struct fa_calendar *calendar) {
  return 12 / calendar->period_months;
}

/* The closing day that comes `months_before` months before the end of `year`. */
static long closing_day(const struct fa_calendar *calendar, int year, int months_before) {
  int months = year * 12 + calendar->end_month - 1 - months_before;
  int closing_year = months / 12, closing_month = months % 12 + 1;
  int day = days_in_month(closing_year, closing_month);
  int ends_months = calendar->end_day >= month_lengths[calendar->end_month - 1];
  if (!ends_months && calendar->end_day < day) day = calendar->end_day;
  return day_number(closing_year, closing_month, day);
}

static long last_day_of_445_year(const struct fa_calendar *calendar, int year) {
  long latest = closing_day(calendar, year, 0);
  return latest - (latest - calendar->week_end) % 7;
}

static long last_day(const struct fa_calendar *calendar, long id) {
  int per_year = periods_per_year(calendar);
  int year = (int)(id / per_year), number = (int)(id % per_year) + 1;
  if (!calendar->week_end) {
    return closing_day(calendar, year, (per_year - number) * calendar->period_months);
  }

  /* The last period takes the 53rd week, in a year that has one. */
  if (number == 12) return last_day_of_445_year(calendar, year);
  return last_day_of_445_year(calendar, year - 1) + 7 * (4 * number + number / 3);
}

static int is_known(const struct fa_calendar *calendar, long id) {
  long year = id / periods_per_year(calendar);
  return FA_FIRST_YEAR <= year && year <= FA_LAST_YEAR;
}

int fa_period_of(const struct fa_calendar *calendar, struct fa_date date, long *id) {
  /* A 4-4-5 year that ends around New Year can begin two calendar years before its own. */
  if (date.year < FA_FIRST_YEAR - 2) return -1;

  long day = day_number(date.year, date.month, date.day);
  long found = (long)date.year * periods_per_year(calendar);
  while (last_day(calendar, found) < day) found++;
  if (!is_known(calendar, found)) return -1;

  *id = found;
  return 0;
}

int fa_describe_period(const struct fa_calendar *calendar, long id, struct fa_period *period) {
  if (!is_known(calendar, id)) return -1;

  period->year = (int)(id / periods_per_year(calendar));
  period->number = (int)(id % periods_per_year(calendar)) + 1;
  period->first_day = date_of(last_day(calendar, id - 1) + 1);
  period->last_day = date_of(last_day(calendar, id));
  return 0;
}
