# Depreciation Schedule Handover

`handover` is a command for a bookkeeper who keeps clients' depreciation schedules. Depreciation spreads
the cost of an *asset*, such as a van, over the years that it's used, and a *schedule* lists how much is
charged in each accounting period.

The firm used to work out the charges with a C module, the *old module*, which is in legacy/. It knew
equal and declining charges, and the sale of a whole asset. `handover` takes over from it, and also
handles improvements, revised estimates and the sale of part of an asset. It never changes a figure in
a period that has been *closed*, which means made final. Where its own figures differ from those, it
shows you the difference, and carries it into the first period that's still *open*. Then it prints the
*journal*, which is the debits and credits that you post to the client's ledger.

It's proved that closed figures never change, that every cent of cost is accounted for, and that the
journal balances. Reading the files, laying out the reports and the old module itself are only tested.
[What's proved](#whats-proved) says more.

## An example, from two files to a journal

Build the program with `stet build`, which needs a C compiler. It writes tmp/main, and
tmp/main.foreign, which has to stay beside it. Run the commands below from this folder.

### 1. Describe the assets

Each client has a folder with two files that you keep. example/assets.csv lists the assets:

    asset,in_service,cost,final_value,life_months,method,rate
    oven,2022-03-14,10000.00,0.00,84,equal,
    van,2023-07-01,28500.00,3000.00,60,declining,30%
    laptops,2024-01-20,5000.00,300.00,36,equal,
    till,2021-05-03,1000.00,0.00,36,equal,

An asset is charged from the period in which it goes into service, over a life of `life_months`, until
only its *final value* is left. The charges are either equal, or *declining*, which means a yearly
`rate` of the *value remaining*. That is the cost that hasn't yet been charged or disposed of.

example/events.csv lists the *events*, which are what has happened to the assets since:

    asset,date,event,amount,life_months,share
    oven,2025-09-10,improvement,2400.00,,
    oven,2025-09-10,revised_life,,108,
    laptops,2026-04-02,disposal,,,1 of 4

The oven had an *improvement*, which added 2,400.00 to its cost, and its life was revised to 108 months
in all. A quarter of the laptops go in April 2026. That's a *disposal*, which is a sale or a scrapping,
and it takes its share of the value remaining. An event leaves earlier charges alone, and spreads
what's left to charge over the life that's left.

### 2. Adopt the client

You *adopt* a client once. That fixes its calendar, and records the old module's figures for the
periods that you have already closed and posted. This client has monthly periods, a year that ends on
31 December, and figures that are final to the end of 2025.

    $ tmp/main adopt example --periods monthly --year-end 12-31 --through 2025-12-31
    Closed through 2025-12-31 with the old module's figures.

The record is example/closed.json, which is called the client's *books*. To go through this example
again, delete that file. Never delete a real client's.

### 3. Check the adjustments

`compare` sets the old module's schedule beside the new one. The two agree in the closed financial
years, such as FY2025, and only the new one knows of the disposal.

    $ tmp/main compare example --asset laptops
    Asset    Period  Status  Old charge  New charge  Difference  Old remaining  New remaining
    laptops  FY2024  closed    1,566.72    1,566.72        0.00       3,433.28       3,433.28
    laptops  FY2025  closed    1,566.72    1,566.72        0.00       1,866.56       1,866.56
    laptops  FY2026  open      1,566.56    1,272.81     -293.75         300.00         225.00

`handover` also works out each asset's *recalculated* schedule, which is the one that it would have if
no period were closed. An *adjustment* is what the first open period has to take up, to get from the
closed figures to the recalculated ones.

    $ tmp/main adjustments example
    Asset    Period      Old class      Cost  Rounding  Catch-up  Disposed  Remaining  Cost removed  Proceeds
    oven     2026-01-31             2,400.00     -0.11    -27.71      0.00   2,427.82          0.00      0.00
    van      2026-01-31                 0.00      0.13      0.00      0.00      -0.13          0.00      0.00
    laptops  2026-01-31                 0.00     -0.11      0.00      0.00       0.11          0.00      0.00
    Total                           2,400.00     -0.09    -27.71      0.00   2,427.80          0.00      0.00

- *Cost* is cost that the closed figures lack. Here it's the improvement, which the old module never saw.
- *Rounding* is depreciation that the old module's rounding missed, or if it's negative, overcharged.
  It's measured once, by `adopt`.
- *Catch-up* is depreciation that's due for anything else in the closed periods. The oven's is
  negative, because its longer life outweighs its improvement.
- *Disposed* and *Remaining* are the changes in the value disposed of and the value remaining.
- *Cost removed* is the share of an asset's cost that disposals take away, and *proceeds* are what they
  brought in. Those two columns have the change in each.
- A *class* is a group of assets that you post together, such as Vehicles. *Old class* is filled in if
  an asset has left one. This client names none, so all of its assets are in General.

### 4. Close a period

Closing records a period's new figures, and can't be undone. If it would book adjustments, you have to
add `--accept`. That books and prints whatever is due at that moment, so check `adjustments` again if
you have edited the files.

    $ tmp/main close example --through 2026-01-31 --accept
    Asset    Period      Old class      Cost  Rounding  Catch-up  Disposed  Remaining  Cost removed  Proceeds
    oven     2026-01-31             2,400.00     -0.11    -27.71      0.00   2,427.82          0.00      0.00
    van      2026-01-31                 0.00      0.13      0.00      0.00      -0.13          0.00      0.00
    laptops  2026-01-31                 0.00     -0.11      0.00      0.00       0.11          0.00      0.00
    Total                           2,400.00     -0.09    -27.71      0.00   2,427.80          0.00      0.00
    Closed through 2026-01-31.

### 5. Post the journal

January's journal has two *entries*, each of whose debits equal its credits. One is for the
adjustments, and the other is for the month's own depreciation.

    $ tmp/main journal example --from 2026-01-01 --through 2026-01-31
    Period      Entry         Class    Account                      Debit    Credit
    2026-01-31  adjustment    General  Cost                      2,400.00      0.00
    2026-01-31  adjustment    General  Accumulated depreciation     27.80      0.00
    2026-01-31  adjustment    General  Depreciation                  0.00     27.80
    2026-01-31  adjustment    General  Purchases                     0.00  2,400.00
    2026-01-31  depreciation  General  Accumulated depreciation      0.00    587.09
    2026-01-31  depreciation  General  Depreciation                587.09      0.00
    Total                                                        3,014.89  3,014.89

Once you have posted it, check the ledger against the *balances*. Their Cost column is the *cost held*,
which is cost plus improvements, less the cost removed. *Accumulated depreciation* is the cost held less
the value remaining.

    $ tmp/main balances example --through 2026-01-31
    Class         Cost  Accumulated depreciation  Remaining
    General  46,900.00                 25,336.70  21,563.30
    Total    46,900.00                 25,336.70  21,563.30

For each later period, bring the two files up to date, and repeat steps 3 to 5.

## The commands

| Command | What it does |
|-|-|
| `adopt` | It fixes the client's calendar, and records the old module's figures for the closed periods. `--periods` is `monthly`, `quarterly`, `yearly` or `4-4-5`. The last divides each quarter into four, four and five weeks, which end on `--week-end` (`saturday` unless you say). |
| `schedule` | It prints the closed figures, and then the new ones. It takes `--by period`, `year` or `asset`, `--asset ID` and `--csv`. |
| `compare` | It sets each schedule beside the old module's, and has the same options. |
| `adjustments` | It lists what the first open period has to take up, and takes `--csv`. |
| `close` | It records the new figures for more periods. If that books adjustments, it needs `--accept`. |
| `journal` | It prints the entries for each period that ends on or between `--from` and `--through`. It takes `--asset ID` and `--csv`. |
| `balances` | It prints the cost held, accumulated depreciation and value remaining of each class that holds cost, in an open or a closed period. It takes `--csv`. |

For `adopt`, `close` and `balances`, `--through` has to be the last day of a period. The program exits
with 1 if it refuses or can't use a file, 2 for a wrong command line, and 3 if the work was done but its
output was lost.

`--csv` is written for a spreadsheet. It puts an apostrophe before an id or a class that a spreadsheet
would change or run as a formula, so `007`, `0150` and `1500.10` come out as `'007`, `'0150` and
`'1500.10`. **If you import the file into a ledger, take those apostrophes out first,** or the codes
won't match.

## The journal's entries

A period has these entries, in this order, with one netted line for each class and account that doesn't
come to zero.

| Entry | What it posts |
|-|-|
| `transfer` | In the first open period, an asset whose class has changed takes its closed cost held and accumulated depreciation to the new class, where its other entries go. |
| `adjustment` | It posts the amounts that `adjustments` lists, in the same way as the three entries below. Rounding and catch-up are depreciation. |
| `additions` | It debits Cost and credits Purchases with new assets and improvements. |
| `disposals` | It credits Cost with the cost removed, debits Accumulated depreciation with that less the value disposed of, and debits Proceeds. Gain or loss takes the balance, which is the proceeds less the value disposed of. |
| `depreciation` | It debits Depreciation and credits Accumulated depreciation with the charge. |

Close a period before you post it. Until then its journal can change, and no later one would correct
what you posted. So if `journal` takes in any open period, even one with no entries, a line on standard
error names the first. It still prints the journal, and exits with 0.

The periods that `adopt` closed are already posted, so `journal` refuses them. `balances` shows them.

## A client's folder

- **assets.csv** has `asset` (an id), `in_service` (a date), `cost`, `final_value`, `life_months` and
  `method`, which is `equal` or `declining`. Declining charges need a yearly `rate`, such as `30%`.
  It may have a `class`, which is `General` if it's blank. An asset with closed figures has to stay in it.
- **events.csv** has `asset`, `date` and `event`, and may be empty. There are four kinds of event.
  - An `improvement` needs an `amount`.
  - A `revised_life` needs `life_months`, which is the whole life from the start.
  - A `disposal` needs a `share` of what's still held, such as `25%`, `1 of 3` or `100%`, and may have
    `proceeds`.
  - A `revised_final_value` needs an `amount`, which is the new final value of all that's still held,
    and may be higher or lower than before. It changes only the charges from its period on, and is
    refused if it's above the value remaining then. The refusal gives the most that its line can have,
    as in "at most 7000.00". Enter that to stop the charges.
- **closed.json** is written by `adopt` and `close`. It's the only record of the closed figures, so
  back it up, and don't edit it. It has a checksum, and is refused if it has changed.

The CSV files are UTF-8, with dates as 2026-01-31 and amounts as 1234.50. The first line has the
headings, which all have to differ, and may have plain spaces and tabs around them. A heading is refused
if it differs from one of that file's columns only by capitals, or by other white space around it, such
as a no-break space or a line break. Any other column is ignored without a word, even if its heading is
blank or misspelt: under `proceed`, a sale has no proceeds. NOTES.md has the accounting conventions.

## Books from before `journal`

The first versions of this program had no `journal` or `balances` command, and their books record no
classes, cost removed or proceeds. Both commands refuse such books until you close another period. The
refusal's "an earlier version" means one of those versions.

That close *upgrades* the books. It takes the classes, cost removed and proceeds as they stand, with no
adjustment for them. Balances start at its last period and journals after it, so its own periods have no
journal. Whatever your ledger lacks up to then has to be posted by hand, and the refusals say so.

The very first version wrote no checksum either, and its books get one when the next period is closed.
A version from before `journal` can't read the books that this one writes. Every version since can.

## What's proved

A rule that's *proved* has been checked by the compiler for every input, and one that's *tested* has been
tried on examples or on generated inputs. In short, these are proved:

- No edit to the two CSV files, and no later close, changes a closed period's figures.
- An asset's total cost equals the depreciation charged, the value disposed of and the value remaining,
  to the cent.
- Each recalculated charge is the one that the asset's method gives, and no open period leaves an asset
  below its final value.
- An adjustment is the whole difference from the closed figures, and is booked once, with `--accept`.
- Each entry's debits equal its credits, and the entries take a class from one period's balances to the
  next one's.

The old module, reading the command line and the files, saving closed.json, gathering the assets for a
report and printing it are only tested.

### The proofs in detail

These hold for every calculation that finishes. They start from the old module's answers, and from each
asset's *facts*, which are its line in assets.csv and its events. Reading the facts, and putting the
events in order, are only tested. A *row* is an asset's figures at the end of one period.

**Closed figures**
- `adopt` asks the old module about every asset, with its stated facts and any whole disposal. For
  each closed period it saves the cost and just the charge and disposal that the module answered.
- An asset's schedule has exactly the recorded rows for its closed periods, whatever its facts are
  now.
- An asset that's found to have closed figures has to stay in assets.csv, or the command is refused.
  Telling which assets have them is only tested.
- `close` changes no closed row, and doesn't change the calendar. For the periods that it closes, it
  records exactly the rows that the schedule had just before, on the same facts.
- `adopt` and `close` stop at the period that ends on `--through`, by the old module's calendar. `close`
  finds that there's nothing to do only if that period is closed already.

**Adjustments**
- An adjustment is the whole difference between the closed balance and the recalculated one, at the
  end of the closed periods. The list of adjustments has each one once, and nothing else.
- It has the whole difference in cost removed and proceeds too, and any change of class unless the
  closed cost held is zero. Books from before `journal` have none of those three until they're
  upgraded.
- Its rounding is the new depreciation less the old, as `adopt` measured it on just the facts that the
  old module knew. That amount stays the same until a close books it.
- Every open period, including the first, ends at its recalculated balance. The first has the
  rounding and catch-up that are proposed, and no later one has any.
- An adjustment is booked only with `--accept`, which accepts whatever is due at that moment. After a
  close, none is proposed on the same facts.

**Cost, disposals and the final value**
- In every row, total cost equals depreciation charged, value disposed of and value remaining. The
  figures for any span of periods add up, and each is the change in its own part of the balance.
- In each recalculated period, total cost is the stated cost plus the improvements so far, and the
  charge isn't negative.
- In each recalculated period, value is disposed of only by a disposal, which takes its share of the
  value held just then, to the nearest cent. The first open period also has the adjustment's amount.
- Once an asset is in service, no open period has it below its final value, as last stated or revised,
  less the share of each disposal since. Its schedule ends exactly there. A closed period keeps its
  figures, so it can be below a final value that was corrected or revised.
- Each recalculated charge is the one that the asset's method gives, to the cent, with what's left to
  charge spread again over the life that's left after each event.
- A revised final value changes none of an asset's figures in a period before its own, and never
  changes its cost held.
- If a final value is refused, the revision that's blamed is its period's last. Once the amount that's
  worked out for the refusal is entered on that revision, the period is no longer refused, and the
  recalculated schedule has no charge from it until a later period's event. A cent more is refused. That
  the message has that amount, and that revision's line, is only tested.

**The journal and the balances**
- Every entry's debits equal its credits. Each posting is the net of one class and account, on one
  side, and none is left out unless it's zero. That none is listed twice is only tested.
- Each entry has the amounts that the table of entries above gives. For each class, the previous
  balances plus the period's entries give that period's balances, to the cent. Both hold for the assets
  that a report takes in. That it takes in all of them is only tested.
- An asset's entries and balances come from just its class, balance, cost removed, proceeds and
  adjustment. In a closed period those never change, whatever its facts are now and however many more
  periods are closed. `close` records them as they stood just before, on the same facts.
- In an open period, an asset has its present class and its proceeds so far, and each disposal has
  removed its share of the cost held, with the part kept rounded to the nearest cent, halves up. Once
  it's in service, its accumulated depreciation isn't negative.
- A journal's periods get a warning just if one of them is open. Which one it names, and printing it,
  are only tested.
- The books count the periods that `adopt` closed as posted, and no close adds to those. Books from
  before `journal` count none. That the refusals go by this is only tested.

### What's tested, or checked as it runs

- The size of each charge is also tested against a plain version, and against the old module's, whose
  running total stays within a cent for each period.
- A revised final value is checked against the value remaining each time the files are read. That just
  the ones above it are refused is tested against a plain version.
- Nothing is proved about the C code, which runs in a sandbox. Its periods are tested against a plain
  version, and its charges on examples. Each old schedule is checked against the final value on every
  call, and refused if it goes below.
- Gathering the assets for `journal` and `balances`, and laying out and ordering the lines, are tested
  against a plain version, on generated clients that are corrected and closed again and again. That
  test also checks what `adopt` fixes, and that the lines balance, reconcile and stay as they were
  closed. Which periods the dates choose, and which are refused, is tested on examples and on
  generated dates.
- The lines of `schedule` and `compare`, with their grouping and columns, are tested against plain
  versions, and the years' names against their dates. Turning any report into text or CSV is tested on
  examples.
- Reading the command line and the CSV files, and finding the period of an asset's or an event's
  date, are tested. So is the fact that a valid command is accepted and finishes. Each column's heading
  is tried with generated capitals and white space.
- The proofs about `close` go from the bytes of closed.json to the bytes that should replace them.
  Reading and writing the file are tested, with crashes, power cuts and two commands at once.
- The checksum and the sums in closed.json are checked each time it's read. That doesn't notice an
  older copy that's put back, or another client's file if its ids are all in assets.csv. Nor does it
  notice an edit that balances, in a file with no checksum or with a new one.
- The example above is run as a test, and has to print what's shown.
- test/large.sh takes 5,000 assets in 50 classes, with monthly periods, through every command. Each
  takes a few seconds at most, and under 500 MB.

## Finding your way in the code

| Where | What's there |
|-|-|
| src/main.stet | It reads the command line, and has a function for each command. |
| src/client.stet, register.stet, periods.stet | They read and save a client's folder, and turn dates into periods. |
| src/asset.stet, depreciation.stet, holdings.stet | They hold an asset's facts, and recalculate its figures from them. |
| src/books.stet, history.stet, adoption.stet, adjustment.stet | They keep the closed figures, and join the open periods on to them. |
| src/ledger.stet, journal.stet, reports.stet | They make the balances, the entries and each report's lines. |
| src/legacy.stet, legacy.c | They call the old module. |
| src/proofs/ | It has definitions and lemmas for the proofs, and none of it is built. |
| src/commands/ | It has tests that run whole commands, with a file for each subject. |

To check a change, run `stet prove --thorough`, and then `stet test --thorough --scripts`.
