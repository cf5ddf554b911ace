# Depreciation Schedule Handover

`handover` takes over a client's depreciation schedules from the firm's old C module, which is in
legacy/. It keeps that module's accounting periods and closed figures, and works out new charges for
improvements, revised lifetimes and partial disposals. Where they differ from the closed figures, it
proposes an adjustment in the first open period.

## Running it

Build it with `stet build`, which needs a C compiler and writes tmp/main. Keep tmp/main.foreign
beside it. Each client has a folder, such as example/.

    tmp/main adopt example --periods monthly --year-end 12-31 --through 2025-12-31
    tmp/main compare example --asset laptops
    tmp/main adjustments example
    tmp/main close example --through 2026-01-31 --accept
    tmp/main schedule example --by period --csv

The second and third print:

    Asset    Period  Status  Old charge  New charge  Difference  Old remaining  New remaining
    laptops  FY2024  closed    1,566.72    1,566.72        0.00       3,433.28       3,433.28
    laptops  FY2025  closed    1,566.72    1,566.72        0.00       1,866.56       1,866.56
    laptops  FY2026  open      1,566.56    1,272.81     -293.75         300.00         225.00

    Asset    Period          Cost  Rounding  Catch-up  Disposed  Remaining
    oven     2026-01-31  2,400.00     -0.11    -27.71      0.00   2,427.82
    van      2026-01-31      0.00      0.13      0.00      0.00      -0.13
    laptops  2026-01-31      0.00     -0.11      0.00      0.00       0.11
    Total                2,400.00     -0.09    -27.71      0.00   2,427.80

*Rounding* is the depreciation that the old module's rounding missed, or if it's negative,
overcharged. *Catch-up* is the depreciation that's due for anything else in the closed periods, such
as an improvement or a corrected cost.

| Command | What it does |
|-|-|
| `adopt` | Fixes the client's calendar, and records the old module's figures for the closed periods. `--periods` is `monthly`, `quarterly`, `yearly` or `4-4-5`, whose weeks end on `--week-end` (`saturday` unless you say). |
| `schedule` | Prints the closed figures, and then the new ones. It takes `--by period`, `year` or `asset`, `--asset ID` and `--csv`. |
| `compare` | Sets each schedule beside the old module's, with the same options. |
| `adjustments` | Lists what the first open period has to take up. It takes `--csv`. |
| `close` | Records the new figures for more periods. If that books adjustments, it needs `--accept`. |

It exits with 1 if it refuses or can't use a file, 2 for a wrong command line, and 3 if the work was
done but its output was lost.

## A client's folder

- **assets.csv** has `asset` (an id), `in_service` (a date), `cost`, `final_value`, `life_months` and
  `method`, which is `equal` or `declining`. Declining amounts need a yearly `rate`, such as `30%`.
- **events.csv** has `asset`, `date` and `event`, and may be empty. An `improvement` needs an `amount`.
  A `revised_life` needs `life_months`, which is the whole life from the start. A `disposal` needs a
  `share` of what's still held, such as `25%`, `1 of 3` or `100%`.
- **closed.json** is written by `adopt` and `close`. It's the only record of the closed figures, so
  back it up, and don't edit it.

The CSV files are UTF-8, with dates as 2026-01-31 and amounts as 1234.50. Other columns are ignored.
NOTES.md has the accounting conventions.

## What's proved

These hold for every calculation that finishes.

- An asset's schedule has exactly the recorded rows for its closed periods, whatever its facts are
  now. Closing more periods changes no closed row, and only adds rows for later periods.
- In every row, total cost equals depreciation charged, value disposed of and value remaining, and
  the value remaining is at least that row's final value. Each line of figures for `schedule` adds up.
- In each recalculated row, total cost is the stated cost plus the improvements so far, and the final
  value is the stated one less the share of each disposal so far. The last row is at the final value.
- Once an asset with no disposal is in service, no open row has it below its stated final value, even
  after an adjustment.
- After the first open period, a schedule has only recalculated rows. An adjustment is the whole
  difference between a closed balance and a recalculated one. Picking those two is only tested.

## What's tested, or checked as it runs

- The size of each charge is tested against a plain version, and against the old module's, whose
  running total stays within a cent for each period.
- The split between rounding and catch-up, and that an adjustment is booked once, are tested.
- Nothing is proved about the C code, which runs in a sandbox. Its periods and charges are tested.
  Each old schedule is checked against the final value on every call, and refused if it goes below.
- Reading the CSV files, printing, and saving closed.json are tested, with crashes, power cuts and two
  commands at once. A closed.json whose rows don't add up is refused, but an edit that balances isn't
  noticed.
- test/large.sh takes 5,000 assets with monthly periods through every command. Each takes about two
  seconds at most, and under 500 MB.
