/* Maps dates to a client's accounting periods.
 *
 * A period's id is its financial year times the periods in a year, plus its place in that year
 * from 0. A financial year is named for the calendar year in which it ends. */
#ifndef PERIODS_H
#define PERIODS_H

#define FA_FIRST_YEAR 1000
#define FA_LAST_YEAR 9999

struct fa_date {
  int year, month, day;
};

struct fa_calendar {
  int period_months; /* 1, 3 or 12 */
  int end_month;     /* 1 to 12 */
  int end_day;       /* the month's last day (28 for February) makes every period end its month */
  int week_end;      /* 0, or for a 4-4-5 year the day that ends its weeks, where 1 is Monday */
};

struct fa_period {
  int year, number;
  struct fa_date first_day, last_day;
};

/* Both return 0, or -1 if the period isn't in the years FA_FIRST_YEAR to FA_LAST_YEAR. */
int fa_period_of(const struct fa_calendar *calendar, struct fa_date date, long *id);
int fa_describe_period(const struct fa_calendar *calendar, long id, struct fa_period *period);

#endif
