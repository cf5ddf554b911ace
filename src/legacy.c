// The C side of legacy.stet, which converts to and from the old module's types.
// files: legacy
// cc: -Ilegacy legacy/charges.c legacy/periods.c
#include "stet.h"
#include "charges.h"
#include "periods.h"

static const int period_months[] = {
  [Pattern_monthly] = 1, [Pattern_quarterly] = 3, [Pattern_yearly] = 12, [Pattern_four_four_five] = 1,
};

static struct fa_calendar to_old_calendar(Calendar calendar) {
  return (struct fa_calendar){
    .period_months = period_months[calendar.pattern],
    .end_month = calendar.end_month,
    .end_day = calendar.end_day,
    .week_end = calendar.pattern == Pattern_four_four_five ? calendar.week_end : 0,
  };
}

static TimeDate from_old_date(struct fa_date date) {
  return (TimeDate){.year = date.year, .month = date.month, .day = date.day};
}

static StetOutcome legacy_period_of(Calendar calendar, TimeDate date, StetOutcome ok(int64_t result)) {
  struct fa_calendar old_calendar = to_old_calendar(calendar);
  struct fa_date old_date = {.year = date.year, .month = date.month, .day = date.day};
  long id;
  if (fa_period_of(&old_calendar, old_date, &id) != 0) return fail_with_OutsideCalendar((OutsideCalendar){0});
  return ok(id);
}

static StetOutcome legacy_period(Calendar calendar, int64_t id, StetOutcome ok(Period result)) {
  struct fa_calendar old_calendar = to_old_calendar(calendar);
  struct fa_period period;
  if (fa_describe_period(&old_calendar, id, &period) != 0) return fail_with_OutsideCalendar((OutsideCalendar){0});
  return ok((Period){
    .year = period.year,
    .number = period.number,
    .first_day = from_old_date(period.first_day),
    .last_day = from_old_date(period.last_day),
  });
}

static OldEntryList legacy_charges(Pattern pattern, OldAsset asset) {
  struct fa_asset old_asset = {
    .cost = asset.cost.units,
    .final_value = asset.final_value.units,
    // A percentage with four places counts in millionths.
    .yearly_rate = asset.declining_rate.is_some ? asset.declining_rate.value.units : 0,
    .life_months = asset.life_months,
    .sold_at = asset.sold_in.is_some ? asset.sold_in.value - asset.first_period : -1,
  };

  long size = fa_schedule_size(&old_asset, period_months[pattern]);
  struct fa_entry *entries = stet_allocate(size * sizeof *entries);
  fa_schedule(&old_asset, period_months[pattern], entries);

  OldEntryList result = {0};
  for (long at = 0; at < size; at++) {
    stet_push(&result, (OldEntry){.charge = {entries[at].charge}, .disposed = {entries[at].disposed}});
  }

  return result;
}
