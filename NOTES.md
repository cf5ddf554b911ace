# Notes

## Open questions
- **What did the old module know?** The spec doesn't say. Here it knows equal and declining amounts
  and the disposal of a whole asset. It never saw an improvement, a revised lifetime or a partial
  disposal, so one that's dated in a closed period is caught up in the first open period. If the
  firm booked those by hand, that would count them twice.
- **What is the final value after a partial disposal?** Here it shrinks by the share that was
  disposed of. Otherwise selling most of an asset would leave the rest below its final value. So if
  half of an asset with a stated final value of 400.00 is sold, charges go on down to 200.00. Read to
  the letter, the spec would stop them at 400.00.
- **Is a difference booked at once, or spread?** Here all of it goes in the first open period,
  however large it is.
- **Should `--accept` be tied to the list that I saw?** Here it books the adjustments that are due
  when `close` runs, and prints them. If an amount changes from 2,400 to 24,000 after I ran
  `adjustments`, the new one is booked, and only a later period can correct it. Instead, `adjustments`
  could print a code that `--accept` has to repeat, which would change how a close is run.
- **Can an improvement raise the final value?** Here it can't, so an improvement to land, whose final
  value is its cost, is all charged as depreciation. Instead, it could state a final value of its own.

## Rules that must always hold
1. A figure in a closed period never changes, whatever I enter or correct later.
2. An asset's total cost equals the depreciation charged, the value disposed of and the value
   remaining, to the cent, in every period.
3. No charge takes an asset below its stated final value, and its schedule ends exactly there.
4. Every difference from the closed figures is shown to me as an adjustment in the first open
   period, and is booked once. Old rounding is shown apart from the rest.
5. A date is in the same accounting period that the old module put it in.
6. A period is closed with the old module's figures by `adopt`, or by `close` with the figures that
   `schedule` shows me for the same files.
7. Value is disposed of only by a disposal, and by its share, or by an adjustment that I'm shown.

## Other rules
- The period of purchase has a whole charge. An event takes effect at the start of its period, so
  what's disposed of has no charge in that period.
- Equal charges round their running total to the nearest cent, with halves up, so they may differ by
  a cent. A life that ends inside a period has a smaller last charge.
- A declining charge is the period's part of the yearly rate, on the value remaining. The equal
  charge over the life that's left is used when it's more, so the asset reaches its final value.
- An event leaves earlier charges alone, and spreads what's left over the life that's left. If no
  life is left, as for an improvement to a worn-out asset with no revised life, it's charged at once.
- Events go in order of date. On one day disposals come first, and otherwise the file's order holds.
  An event before the asset is in service, or after all of it is disposed of, is refused.
- The value disposed of is book value. Proceeds, and the gain or loss on a sale, aren't handled.
- A correction to assets.csv applies from the asset's start, so it's caught up. To change a life from
  now on, enter a `revised_life`.
- An asset with closed figures has to stay in assets.csv, under the same id, in the same case. To
  reverse one that was entered by mistake, set its cost and final value to 0, and remove its events.
- The old rounding is measured once, by `adopt`, on the facts that the old module knew. It's proposed
  even for an asset that's gone, where it moves cents between depreciation and value disposed of.
- `compare` shows the old schedule as it stood at `adopt`, so an asset that's entered later has none.
  Its new charge includes the adjustments, which `schedule` shows apart from the charge.
- A period in which nothing moves has no line, unless it's the asset's first. A financial year is
  named for the year in which it ends, and a period by its last day. An asset with no cost has no
  line at all if it's entered after its first period has closed.
- If the year ends on the last day of a month (or on 28 February), so does every period. A 4-4-5 year
  ends on the last `--week-end` on or before `--year-end`. Its last period takes any 53rd week, and
  each period counts as one month. Other calendars ignore `--week-end`.
- `--through` has to be the last day of a period, and no later than today in UTC. Closing a closed
  period again changes nothing, and no period can be reopened.
- A client's total cost is at most 9,999,999,999,999.99, which is the 15 digits that a spreadsheet
  keeps. A yearly rate is at most 1,200%, and the old module knows the financial years 1000 to 9999.
