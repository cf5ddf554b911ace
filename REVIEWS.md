# Reviews

## 2027-01-08, at 4f4b0b3

One small bug. I saw no closed figure change, no sum that failed to add up, and no panic.

The examples use this assets.csv, adopted with `--periods yearly --year-end 12-31 --through 2024-12-31`.
The van opens 2025 at 7,000.00.

    asset,in_service,cost,final_value,life_months,method,rate,class
    van,2023-01-01,10000,4000,48,equal,,Vehicles

### Bug: the amount that a refusal gives doesn't stop the charges, if a disposal follows in that period

Input, in events.csv:

    asset,date,event,amount,share
    van,2025-03-01,revised_final_value,9000,
    van,2025-06-01,disposal,,50%

`schedule` refuses it: "line 2: the final value of van would be 4500.00, which is above the 3500.00
remaining before that period's charge". NOTES.md says "To just stop the charges, enter the value
remaining, which the refusal gives", so change 9000 to 3500.

- **The right answer:** entering the refusal's amount leaves no more charges. On line 2, the amount
  that does that is 7000, and the van then stays at 3,500.00.
- **What it did:** it accepts 3500, charges 875.00 in each of 2025 and 2026, and ends at 1,750.00. The
  refusal mentions neither 7,000.00 nor the disposal.

### For the owner to decide

I saw each of these. They follow README.md or NOTES.md, but could hurt. The worst is first.

1. **Should a heading such as `Proceeds` or `Class` be refused?** With a capital it counts as another
   column, and is ignored without a word. Sell the van for 8,000 on 2025-03-01 under `Proceeds`, and the
   journal has a loss of 7,000.00 for what was a gain of 1,000.00. `close` fixes that with no `--accept`.
   Under `Class`, `adopt` puts every asset in `General` for all of its periods.
2. **Should `journal` say that a period is still open?** It prints 1,500.00 of depreciation for 2025.
   Post that, revise the final value to 6,000 on 2025-12-31, and close. The closed journal has 500.00,
   and "No adjustments are needed", so no later journal corrects the 1,000.00 that was posted.
3. **Should a year-end review apply to the year that's ending?** A revision to 6,000 dated 2024-12-31
   takes effect from the start of 2024, so it books a catch-up of -666.67. Only a date in 2025 avoids
   the catch-up.
4. **Should a final value that's too high stop every command?** The ticket allows any amount (the open
   question in NOTES.md). Revise to 8,000 on 2024-01-01, close 2025, and correct the cost to 9,000: even
   closed balances, and another asset's closed journal, are refused. The limit can also be less than
   what `schedule` shows. An asset of 100.00 over 36 months from 2023 opens 2025 at 33.34, but a
   revision to 33.34 is refused, since the old rounding leaves 33.33.
5. **Should books from before `journal` call their next close "already posted"?** `journal` says to
   close another period first, and then says that this period is already posted. Only README.md says
   that it still has to be posted by hand.
6. **Should a damaged CSV file be noticed?** A 50% disposal that's pasted twice disposes of 75%. A file
   that's cut inside its last amount is read as it stands, and so is one that has lost an asset bought
   in an open period. An emptied events.csv reverses a closed sale, though only with `--accept`.

### What I tried

- **An independent model,** with exact fractions, on 200 generated clients: all four calendars, odd year
  ends, and every kind of event, with ties on one day. Each was corrected and closed three times. The
  open schedules and balances matched, the journals balanced and reconciled, and the closed lines stayed.
  All 630 events that the model ruled out were refused.
- **Edges:** a final value at and a cent above the value remaining, beside a disposal, in a closed period
  and in the year 9999; the largest amounts; and books from the version before `journal`.
- **Text:** odd ids and classes, formulas, stray quotes, line ends, byte-order marks, UTF-16, short and
  long rows, and badly written amounts.
- **Files:** closed.json cut at every byte (always refused), links, lost output, and 30 rounds of four
  closes at once (the adjustment was always booked once). A link out of the client's folder is refused.
- **Size:** test/large.sh's register took at most 2.7 s and 448 MB. With 20,000 assets of 240 months and
  200,000 revisions, `schedule --by period` took 21 s and 3.6 GB, and `close` 5 s and 1.7 GB. One asset
  with 100,000 revisions took under 5 s.

### What's called proved

In a scratch copy, all 152 claims still proved with both of these slips. The committed code has neither.

- An asset with closed rows, but no booked adjustment or disposal, could leave assets.csv. The claim and
  the code share `has_figures`, which has no claim of its own.
- `Entry.postings` gave every posting twice.

Nor does any claim cover putting a period's events in order of date, with a day's disposals first.

## 2027-01-08, at 3cb8a8e

A second look at the same code, where the review above didn't go. One small bug, in a label. I found no
wrong amount and no lost data. The bug above is still there, since no code has changed.

The examples use the van above, adopted in the same way unless they say otherwise.

### Bug: a 4-4-5 year that ends in December can be named for the next year

Input: a client whose year ends on the Saturday nearest 31 December, which is the last Saturday on or
before 3 January.

    adopt CLIENT --periods 4-4-5 --year-end 01-03 --through 2024-12-28
    schedule CLIENT

- **The right answer:** NOTES.md says "A financial year is named for the year in which it ends". The
  van's closed years end on 2023-12-30 and 2024-12-28, so they're FY2023 and FY2024.
- **What it did:** `schedule` and `compare` call them FY2024 and FY2025. So the year from 2023-01-01 to
  2023-12-30 is FY2024, with no day in 2024. The amounts and the periods' dates are right.

The rule itself needs a word from the owner for this calendar: two of its years end in 2022, on
1 January and 31 December, and none ends in 2025.

### For the owner to decide

I saw each of these. They follow README.md, NOTES.md or the rules of CSV, but could hurt. The worst is
first.

1. **Should the wrong closed.json be noticed?** Correct the cost to 12,000, close 2025 with `--accept`,
   and put back the copy from before. 2025 is open again, with no word that it was ever closed. Correct
   the cost to 13,000 and close 2026: 2025's depreciation goes from 2,000.00 to 2,250.00, and its cost
   adjustment from 2,000.00 to 3,000.00. Another client's closed.json is taken too, if its ids are all in
   assets.csv, and `balances` then prints that client's figures.
2. **Should a close be harder to get wrong, since it can't be undone?** If `adjustments` shows 100.00
   of cost, and the cost is then mistyped as 101000, `--accept` books 91,000.00. With monthly periods,
   `--through 2026-12-31` typed for `2026-01-31` closes twelve of them without asking.
3. **Is an improvement in the adopted periods already in the ledger?** One of 3,000 on 2024-03-01 is
   debited to Cost and credited to Purchases in 2025's journal. If the firm put it in Cost when it was
   paid for, posting that journal counts it twice.
4. **Should a column of notes be able to hide a typing slip?** With `notes` as the last column, a ditto
   mark (`"`) in it on two lines in a row makes the second line part of the first one's note. That asset,
   of 9,000 bought in 2025, was left out, and 2025 closed with no `--accept`. Proceeds typed as `8,000`,
   with no comma after them for the note, are read as 8.00. A spreadsheet would write neither.
5. **Will `journal --csv` be imported into a ledger?** A class that's an account code gains an apostrophe,
   as in `'0150`, `'15-20` and `'1500.10`, and so does the id `007` in `schedule --csv`. That protects
   them in a spreadsheet, but an import wouldn't match them. README.md doesn't mention it.

README.md's "an earlier version" means one from before `journal`. The version just before revised final
values reads the closed.json that this one writes, and its books have a journal at once.

### What I tried

- **Upgrades,** on 300 generated clients. Each was adopted by one of three earlier builds (e6b08dd, 0373782
  and fb8474a), and then corrected and closed five times while moving to later ones. With no revised
  final value, `schedule` and `compare` gave the earlier build's lines, and `journal` gave fb8474a's.
- **One answer against another,** on those clients: closing in one step or two, totals by period, year
  and asset, and each asset's journal against the whole. Closed balances stayed, and journals reconciled.
- **Cells and options:** about 80 ways to write a share, an amount, a date, a class or a heading, and
  misspelt forms of `--accept`. A heading that ends in a no-break space or a line break, or is blank, is
  ignored as `Proceeds` is above.
- **Files:** 60 closes killed at random (always all or nothing, and the next one worked), and closed.json
  replaced during 30 closes (the replacement was always the one closed). Also a client inside another,
  odd folder names, closed standard streams, and a schedule put in place of events.csv (refused).
- **Size:** 5,000 assets with 21 closed years of months took at most 3 s and 713 MB. 100,000 assets, each
  in its own class, took at most 11 s and 2.3 GB. 1,000 plots of land with lives of 90,000 months took
  12 s. 16,384 columns, or a million empty rows, took under a second.
