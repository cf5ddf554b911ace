#include "charges.h"

static int64_t smaller(int64_t a, int64_t b) { return a < b ? a : b; }
static int64_t larger(int64_t a, int64_t b) { return a > b ? a : b; }

/* To the nearest cent. A period has at most 12 months, so the product fits. */
static int64_t equal_share(int64_t amount, long months, long life_months) {
  return (2 * amount * months + life_months) / (2 * life_months);
}

/* Rounded down. The value is divided first, since its product with the rate may not fit. */
static int64_t declining_share(int64_t value, int64_t yearly_rate, int period_months) {
  int64_t whole = 12 * FA_WHOLE_RATE;
  int64_t part = smaller(yearly_rate * period_months, whole);
  return value / whole * part + value % whole * part / whole;
}

static int64_t charge_for(const struct fa_asset *asset, int period_months, int64_t value,
                          long months_left) {
  int64_t chargeable = value - asset->final_value, charge;
  long months = (long)smaller(period_months, months_left);
  if (asset->yearly_rate == 0) {
    charge = equal_share(asset->cost - asset->final_value, months, asset->life_months);
  } else {
    charge = larger(declining_share(value, asset->yearly_rate, period_months),
                    equal_share(chargeable, months, months_left));
  }

  return smaller(charge, chargeable);
}

long fa_schedule_size(const struct fa_asset *asset, int period_months) {
  if (asset->sold_at >= 0) return asset->sold_at + 1;
  return (asset->life_months + period_months - 1) / period_months;
}

void fa_schedule(const struct fa_asset *asset, int period_months, struct fa_entry *entries) {
  long size = fa_schedule_size(asset, period_months);
  int64_t value = asset->cost;
  for (long at = 0; at < size; at++) {
    long months_left = asset->life_months - at * period_months;
    struct fa_entry entry = {0, 0};
    if (at == asset->sold_at) {
      entry.disposed = value;
    } else if (months_left > 0) {
      entry.charge = charge_for(asset, period_months, value, months_left);
    }

    value -= entry.charge + entry.disposed;
    entries[at] = entry;
  }
}
