/* Calculates an asset's depreciation charges, in cents.
 *
 * The period of purchase has a whole charge, and the period of disposal has none. Equal charges are
 * rounded once and then repeated, so a schedule can end some cents above the final value, or reach
 * it with a short charge. Declining charges drop their fractions of a cent. */
#ifndef CHARGES_H
#define CHARGES_H

#include <stdint.h>

#define FA_WHOLE_RATE 1000000 /* 100% */

struct fa_asset {
  int64_t cost;        /* below 10^15 */
  int64_t final_value; /* 0 to cost */
  int64_t yearly_rate; /* in millionths, or 0 for equal charges */
  long life_months;    /* 1 to 120,000 */
  long sold_at;        /* the place in the schedule of the period of disposal, from 0, or -1 */
};

struct fa_entry {
  int64_t charge, disposed;
};

/* The number of periods in the asset's schedule. */
long fa_schedule_size(const struct fa_asset *asset, int period_months);

/* Fills in one entry for each of those periods. */
void fa_schedule(const struct fa_asset *asset, int period_months, struct fa_entry *entries);

#endif
