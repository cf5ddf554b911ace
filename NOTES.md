# Notes

## Open questions
None.

## Rules that must always hold
1. A closed period's figures, journal and balances never change, whatever I enter or correct later.
2. An asset's total cost equals the depreciation charged, the value disposed of and the value
   remaining, to the cent, in every period.
3. No charge takes an asset below its stated final value, and its schedule ends exactly there. A
   revision replaces the final value from its period on, a partial disposal shrinks it by its share,
   and an improvement can't raise it.
4. A revised final value changes no figure in a period before its own, and never changes an asset's
   cost held.
5. A revised final value is refused if it's above the recalculated value remaining, after all of its
   period's events and before the charge. The refusal names the line of that period's last revision,
   and gives an amount that allows for the disposals after it. Entering that amount leaves no charge
   until a later period's event, and a cent more is refused.
6. Every difference from the closed figures is shown to me as an adjustment in the first open
   period, and is booked once, all at once, however large. Old rounding is shown apart from the rest.
7. A date is in the same accounting period that the old module put it in.
8. A period is closed with the old module's figures by `adopt`, or by `close` with the figures that
   `schedule` shows me for the same files. It's called "already posted" only if `adopt` closed it.
9. Value is disposed of only by a disposal, and by its share, or by an adjustment that I'm shown.
10. Every journal entry's debits equal its credits. For each class, the previous period's balances
    plus this period's journal give this period's balances, to the cent.

## Other rules
**Charges**
- The period of purchase has a whole charge. An event takes effect at the start of its period, so
  what's disposed of has no charge in that period, and a revision that's dated on a period's last day
  changes that period's charge.
- Equal charges round their running total to the nearest cent, with halves up, so they may differ by
  a cent. A life that ends inside a period has a smaller last charge.
- A declining charge is the period's part of the yearly rate, on the value remaining. The equal
  charge over the life that's left is used when it's more, so the asset reaches its final value.
- If no life is left after an event, as for an improvement to a worn-out asset with no revised life,
  what's left to charge is charged at once.
- Events go in order of date. On one day disposals come first, and otherwise the file's order holds.
  An event before the asset is in service, or after all of it is disposed of, is refused.
- A disposal removes its share of the cost held even from a worn-out asset.

**Corrections and adjustments**
- A correction to assets.csv applies from the asset's start, so it's caught up, and can get an old
  revision of the final value refused. To change a life or a final value from now on, enter an event.
- The old rounding is proposed even for an asset that's gone, where it moves cents between
  depreciation and value disposed of.
- `adopt` fixes the classes as they stand, and the stated cost and proceeds of each whole disposal in
  its periods. What a partial disposal removed or brought in then is an adjustment. So is an
  improvement, which the journal debits to Cost even if my ledger has it already.
- A correction to an asset that's gone goes to its new class, while its sale stays in the old one.
- An asset with closed figures keeps the same id, in the same case. That includes one with proceeds
  and no cost. To reverse one that was entered by mistake, set its cost and final value to 0, and
  remove its events.

**Calendars and dates**
- A period is named by its last day, and a financial year for the year in which it ends. But for 4-4-5
  with a year end from 01-01 to 01-06, every year is named for the calendar year that holds most of
  it. So the old module's years 1000 to 9999 are then FY999 to FY9998.
- If the year ends on the last day of a month (or on 28 February), so does every period. A 4-4-5 year
  ends on the last `--week-end` on or before `--year-end`. Its last period takes any 53rd week, and
  each period counts as one month. Other calendars ignore `--week-end`.
- To adopt or close, `--through` can be no later than today in UTC. Closing a closed period again
  changes nothing.
- A journal's dates needn't end periods. If no period ends on or between them, it's empty, even among
  those that have no journal.

**Reports**
- `compare` shows the old schedule as it stood at `adopt`, so an asset that's entered later has none.
  Its new charge includes the adjustments, which `schedule` shows apart from the charge.
- A period in which no value moves has no line in a schedule, unless it's the asset's first. An asset
  with no cost has no line at all if it's entered after its first period has closed.
- Classes match exactly, once the spaces around the cell are dropped, and sort by character code.

**The CSV files**
- A line that's refused stops every command, even one about a closed period or another asset.
- Nothing checks that the files are complete. An event that's pasted twice counts twice, and a file
  that's cut short is read as it stands.
- Proceeds on any event but a disposal are refused, even 0.
- The white space that gets a heading refused is what Unicode calls white space. A zero-width space
  isn't, so a heading with one counts as misspelt.

**Limits**
- A client's total cost is at most 9,999,999,999,999.99, which is the 15 digits that a spreadsheet
  keeps, and so are its total proceeds. A yearly rate is at most 1,200%.
- The old module knows the financial years 1000 to 9999, and a date outside them is refused.
