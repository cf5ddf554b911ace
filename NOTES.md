# Notes

## Open questions
None.

## Rules that must always hold
1. A figure in a closed period never changes, whatever I enter or correct later.
2. An asset's total cost equals the depreciation charged, the value disposed of and the value
   remaining, to the cent, in every period.
3. No charge takes an asset below its stated final value, and its schedule ends exactly there. A
   revision replaces the final value from its period on, a partial disposal shrinks it by its share,
   and an improvement can't raise it.
4. Every difference from the closed figures is shown to me as an adjustment in the first open
   period, and is booked once. Old rounding is shown apart from the rest.
5. A date is in the same accounting period that the old module put it in.
6. A period is closed with the old module's figures by `adopt`, or by `close` with the figures that
   `schedule` shows me for the same files.
7. Value is disposed of only by a disposal, and by its share, or by an adjustment that I'm shown.
8. Every journal entry's debits equal its credits.
9. A closed period's journal and balances never change, whatever I correct later.
10. For each class, the previous period's balances plus this period's journal give this period's
    balances, to the cent.
11. A revised final value changes no figure in a period before its own, and never changes an asset's
    cost held.
12. No period is called "already posted" unless `adopt` closed it.
13. A final value above the value remaining is refused. Entering the amount that the refusal gives
    leaves no charge until a later period's event, and a cent more is refused.

## Other rules
- The old module knew equal and declining amounts, and whole disposals. Any other event that's dated
  in its periods is caught up in the first open period.
- A difference is booked all at once, however large. `--accept` books whatever is due when `close`
  runs, and prints it, even if `adjustments` showed something else before.
- The period of purchase has a whole charge. An event takes effect at the start of its period, so
  what's disposed of has no charge in that period.
- Equal charges round their running total to the nearest cent, with halves up, so they may differ by
  a cent. A life that ends inside a period has a smaller last charge.
- A declining charge is the period's part of the yearly rate, on the value remaining. The equal
  charge over the life that's left is used when it's more, so the asset reaches its final value.
- An event leaves earlier charges alone, and spreads what's left over the life that's left. If no
  life is left, as for an improvement to a worn-out asset with no revised life, it's charged at once.
- Events go in order of date. On one day disposals come first, and otherwise the file's order holds.
  An event before the asset is in service, or after all of it is disposed of, is refused.
- A revised final value is for all that's still held, and may be higher or lower than before. It's
  checked against the recalculated value remaining, after all of its period's events and before the
  charge. So an improvement in the same period counts, and a correction can get an old revision refused.
  The refusal blames the period's last revision, and its amount allows for the disposals after that.
- The value disposed of is book value, and the gain or loss is the proceeds less that. A disposal also
  removes its share of the cost held, even from a worn-out asset. The part kept is rounded to the
  nearest cent, with halves up.
- Proceeds on any event but a disposal are refused, even 0. Classes match exactly, once the spaces
  around the cell are dropped, and sort by character code.
- The white space that gets a heading refused is what Unicode calls white space. A zero-width space
  isn't, so a heading with one counts as misspelt.
- Closing fixes each period's classes, cost removed and proceeds. A later difference in either amount,
  at the end of the closed periods, is an adjustment. So is a change of class, if the asset's closed
  cost held isn't zero. None of those adds a line to `schedule` or `compare`.
- A correction to an asset that's gone goes to its new class, while its sale stays in the old one.
- `adopt` fixes the classes as they stand, and the stated cost and proceeds of each whole disposal in
  its periods. What a partial disposal removed or brought in then is an adjustment.
- A journal's dates needn't end periods. If no period ends on or between them, it's empty, even among
  those that have no journal. A date outside the old module's years is refused.
- A correction to assets.csv applies from the asset's start, so it's caught up. To change a life or a
  final value from now on, enter a `revised_life` or a `revised_final_value`.
- An asset with closed figures has to stay in assets.csv, under the same id, in the same case. That
  includes one with proceeds and no cost. To reverse one that was entered by mistake, set its cost and
  final value to 0, and remove its events.
- The old rounding is measured once, by `adopt`, on the facts that the old module knew. It's proposed
  even for an asset that's gone, where it moves cents between depreciation and value disposed of.
- `compare` shows the old schedule as it stood at `adopt`, so an asset that's entered later has none.
  Its new charge includes the adjustments, which `schedule` shows apart from the charge.
- A period in which nothing moves has no line, unless it's the asset's first. An asset with no cost
  has no line at all if it's entered after its first period has closed.
- A period is named by its last day, and a financial year for the year in which it ends. But for 4-4-5
  with a year end from 01-01 to 01-06, every year, closed or open, is named for the calendar year that
  holds most of it. So the old module's years 1000 to 9999 are then FY999 to FY9998.
- If the year ends on the last day of a month (or on 28 February), so does every period. A 4-4-5 year
  ends on the last `--week-end` on or before `--year-end`. Its last period takes any 53rd week, and
  each period counts as one month. Other calendars ignore `--week-end`.
- To adopt or close, `--through` has to be the last day of a period, and no later than today in UTC.
  Closing a closed period again changes nothing, and no period can be reopened.
- A client's total cost is at most 9,999,999,999,999.99, which is the 15 digits that a spreadsheet
  keeps, and so are its total proceeds. A revised final value counts toward neither. A yearly rate is
  at most 1,200%, and the old module knows the financial years 1000 to 9999.
