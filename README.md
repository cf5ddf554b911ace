# Depreciation Schedule Handover

`handover` takes over a client's depreciation schedules from the firm's old C module, which is in
legacy/. It keeps that module's accounting periods and closed figures, and works out new charges for
improvements, revised lifetimes and final values, and partial disposals. Where they differ from the
closed figures, it proposes an adjustment in the first open period. It also prints the journal to post
for each period, and the balances to check it by.

## Running it

Build it with `stet build`, which needs a C compiler and writes tmp/main. Keep tmp/main.foreign
beside it. Each client has a folder, such as example/.

    tmp/main adopt example --periods monthly --year-end 12-31 --through 2025-12-31
    tmp/main compare example --asset laptops
    tmp/main adjustments example
    tmp/main close example --through 2026-01-31 --accept
    tmp/main schedule example --by period --csv
    tmp/main journal example --from 2026-01-01 --through 2026-01-31
    tmp/main balances example --through 2026-01-31

The second and third print:

    Asset    Period  Status  Old charge  New charge  Difference  Old remaining  New remaining
    laptops  FY2024  closed    1,566.72    1,566.72        0.00       3,433.28       3,433.28
    laptops  FY2025  closed    1,566.72    1,566.72        0.00       1,866.56       1,866.56
    laptops  FY2026  open      1,566.56    1,272.81     -293.75         300.00         225.00

    Asset    Period      Old class      Cost  Rounding  Catch-up  Disposed  Remaining  Cost removed  Proceeds
    oven     2026-01-31             2,400.00     -0.11    -27.71      0.00   2,427.82          0.00      0.00
    van      2026-01-31                 0.00      0.13      0.00      0.00      -0.13          0.00      0.00
    laptops  2026-01-31                 0.00     -0.11      0.00      0.00       0.11          0.00      0.00
    Total                           2,400.00     -0.09    -27.71      0.00   2,427.80          0.00      0.00

*Rounding* is the depreciation that the old module's rounding missed, or if it's negative,
overcharged. *Catch-up* is the depreciation that's due for anything else in the closed periods, such
as an improvement or a corrected cost.

| Command | What it does |
|-|-|
| `adopt` | Fixes the client's calendar, and records the old module's figures for the closed periods. `--periods` is `monthly`, `quarterly`, `yearly` or `4-4-5`, whose weeks end on `--week-end` (`saturday` unless you say). |
| `schedule` | Prints the closed figures, and then the new ones. It takes `--by period`, `year` or `asset`, `--asset ID` and `--csv`. |
| `compare` | Sets each schedule beside the old module's, with the same options. |
| `adjustments` | Lists what the first open period has to take up. It takes `--csv`. |
| `close` | Records the new figures for more periods. If that books adjustments, it needs `--accept`. |
| `journal` | Prints the entries for each period that ends on or between `--from` and `--through`. It takes `--asset ID` and `--csv`. |
| `balances` | Prints the cost held, accumulated depreciation and value remaining of each class that holds cost. `--through` has to end a period, open or closed. It takes `--csv`. |

It exits with 1 if it refuses or can't use a file, 2 for a wrong command line, and 3 if the work was
done but its output was lost.

## The journal and the balances

*Cost held* is cost plus improvements, less the *cost removed* by disposals. *Accumulated
depreciation* is cost held less value remaining. A period has these entries, in this order, with one
netted line for each class and account that doesn't come to zero.

| Entry | What it posts |
|-|-|
| `transfer` | In the first open period, an asset whose class has changed takes its closed cost held and accumulated depreciation to the new class, where its other entries go. |
| `adjustment` | The amounts that `adjustments` lists, posted as below. Rounding and catch-up are depreciation. |
| `additions` | Debits Cost and credits Purchases with new assets and improvements. |
| `disposals` | Credits Cost with the cost removed, debits Accumulated depreciation with that less the value disposed of, and debits Proceeds. Gain or loss takes the balance. |
| `depreciation` | Debits Depreciation and credits Accumulated depreciation with the charge. |

Close a period before you post it. Until then its journal can change, and no later one would correct
what you posted. So if `journal` takes in any open period, even one with no entries, a line on standard
error names the first. Its output and exit code are the same as without that warning.

The periods that `adopt` closed are already posted, so `journal` refuses them. `balances` shows them.

Both commands refuse books that were adopted before there was a `journal`, until another period is
closed. That close takes the classes, cost removed and proceeds as they stand, with no adjustment for
them. Balances start at its last period and journals after it, so its own periods have no journal.
Whatever your ledger lacks up to then has to be posted by hand, and the refusals say so.

## A client's folder

- **assets.csv** has `asset` (an id), `in_service` (a date), `cost`, `final_value`, `life_months` and
  `method`, which is `equal` or `declining`. Declining amounts need a yearly `rate`, such as `30%`.
  It may have a `class`, which is `General` if it's blank.
- **events.csv** has `asset`, `date` and `event`, and may be empty. An `improvement` needs an `amount`.
  A `revised_life` needs `life_months`, which is the whole life from the start. A `disposal` needs a
  `share` of what's still held, such as `25%`, `1 of 3` or `100%`, and may have `proceeds`.
  A `revised_final_value` needs an `amount`, which is the new final value of all that's still held. It
  changes only the charges from its period on, and is refused if it's above the value remaining then.
  The refusal gives the most that its line can have, as in "at most 7000.00". Enter that to stop the
  charges.
- **closed.json** is written by `adopt` and `close`. It's the only record of the closed figures, so
  back it up, and don't edit it. It has a checksum, and is refused if it has changed. One that an
  earlier version wrote gets its checksum when the next period is closed. An earlier version can't
  read one that this version wrote.

The CSV files are UTF-8, with dates as 2026-01-31 and amounts as 1234.50. The first line has the
headings, which all have to differ, and may have plain spaces and tabs around them. A heading is refused
if it differs from one of that file's columns only by capitals, or by other white space around it, such
as a no-break space or a line break. Any other column is ignored without a word, even if its heading is
blank or misspelt: under `proceed`, a sale has no proceeds. NOTES.md has the accounting conventions.

## What's proved

These hold for every calculation that finishes. They start from the C module's answers, and from each
asset's *facts*: its line in assets.csv and its events. Reading the facts, and putting the events in
order, are only tested. The *recalculated* schedule is the one that an asset would have if no period
were closed.

**Closed figures**
- `adopt` asks the old module about every asset, with its stated facts and any whole disposal. For
  each closed period it saves the cost and just the charge and disposal that the module answered.
- An asset's schedule has exactly the recorded rows for its closed periods, whatever its facts are
  now.
- An asset that's found to have closed figures has to stay in assets.csv, or the command is refused.
  Telling which assets have them is only tested.
- `close` changes no closed row, and doesn't change the calendar. For the periods that it closes, it
  records exactly the rows that the schedule had just before, on the same facts.
- `adopt` and `close` stop at the period that ends on `--through`, by the old module's calendar. `close`
  finds that there's nothing to do only if that period is closed already.

**Adjustments**
- An adjustment is the whole difference between the closed balance and the recalculated one, at the
  end of the closed periods. The list of adjustments has each one once, and nothing else.
- It has the whole difference in cost removed and proceeds too, and any change of class unless the
  closed cost held is zero. Books from before there was a `journal` have none of those three until
  they've been closed again.
- Its rounding is the new depreciation less the old, as `adopt` measured it on just the facts that the
  old module knew. That amount stays the same until a close books it.
- Every open period, including the first, ends at its recalculated balance. The first has the
  rounding and catch-up that are proposed, and no later one has any.
- An adjustment is booked only with `--accept`, which accepts whatever is due at that moment. After a
  close, none is proposed on the same facts.

**Cost, disposals and the final value**
- In every row, total cost equals depreciation charged, value disposed of and value remaining. The
  figures for any span of periods add up, and each is the change in its own part of the balance.
- In each recalculated period, total cost is the stated cost plus the improvements so far, and the
  charge isn't negative.
- In each recalculated period, value is disposed of only by a disposal, which takes its share of the
  value held just then, to the nearest cent. The first open period also has the adjustment's amount.
- Once an asset is in service, no open period has it below its final value, as last stated or revised,
  less the share of each disposal since. Its schedule ends exactly there. A closed period keeps its
  figures, so it can be below a final value that was corrected or revised.
- Each recalculated charge is the one that the asset's method gives, to the cent, with what's left to
  charge spread again over the life that's left after each event.
- A revised final value changes none of an asset's figures in a period before its own, and never
  changes its cost held.
- If a final value is refused, and the amount that's worked out for the refusal is entered on that
  period's last revision, then that period is no longer refused, and the recalculated schedule has no
  charge from it until a later period's event. A cent more is refused. That the message has that amount,
  and that revision's line, is only tested.

**The journal and the balances**
- Every entry's debits equal its credits. Each posting is the net of one class and account, on one
  side, and none is left out unless it's zero. That none is listed twice is only tested.
- Each entry has the amounts that the table of entries above gives. For each class, the previous
  balances plus the period's entries give that period's balances, to the cent. Both hold for the assets
  that a report takes in. That it takes in all of them is only tested.
- An asset's entries and balances come from just its class, balance, cost removed, proceeds and
  adjustment. In a closed period those never change, whatever its facts are now and however many more
  periods are closed. `close` records them as they stood just before, on the same facts.
- In an open period, an asset has its present class and its proceeds so far, and each disposal has
  removed its share of the cost held, with the part kept rounded to the nearest cent, halves up. Once
  it's in service, its accumulated depreciation isn't negative.
- A journal's periods get a warning just if one of them is open. Which one it names, and printing it,
  are only tested.
- The books count the periods that `adopt` closed as posted, and no close adds to those. That books from
  before there was a `journal` start with none, and that the refusals go by this, are only tested.

## What's tested, or checked as it runs

- The size of each charge is also tested against a plain version, and against the old module's, whose
  running total stays within a cent for each period.
- A revised final value is checked against the value remaining each time the files are read. That just
  the ones above it are refused is tested against a plain version. That a client with no such event
  gets the same figures as before is tested on the earlier examples.
- Nothing is proved about the C code, which runs in a sandbox. Its periods are tested against a plain
  version, and its charges on examples. Each old schedule is checked against the final value on every
  call, and refused if it goes below.
- Gathering the assets for `journal` and `balances`, and laying out and ordering the lines, are tested
  against a plain version, on generated clients that are corrected and closed again and again. That
  test also checks what `adopt` fixes, and that the lines balance, reconcile and stay as they were
  closed. Which periods the dates choose, and which are refused, is tested on examples and on
  generated dates.
- The lines of `schedule` and `compare`, with their grouping and columns, are tested against plain
  versions, and the years' names against their dates. Turning any report into text or CSV is tested on
  examples.
- Reading the command line and the CSV files, and finding the period of an asset's or an event's
  date, are tested. So is the fact that a valid command is accepted and finishes. Each column's heading
  is tried with generated capitals and white space.
- The proofs about `close` go from the bytes of closed.json to the bytes that should replace them.
  Reading and writing the file are tested, with crashes, power cuts and two commands at once.
- The checksum and the sums in closed.json are checked each time it's read. That doesn't notice an
  older copy that's put back, or an edit that balances in a file with no checksum, or with a new one.
- test/large.sh takes 5,000 assets in 50 classes, with monthly periods, through every command. Each
  takes a few seconds at most, and under 500 MB.
