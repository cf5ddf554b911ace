// The command `journal`: its entries, its periods and its warning.
import time
import server/scenarios { CommandResult, run_command, write_file }
import ../main { already_posted, output, refused, warning, with_adopted, with_client }
import ./clients { correct_shop, courier, shop, van_sold }

test "an asset's journal has its sale, and the gain on it" with scenarios {
  with_adopted(shop, () => {
    journal = "journal c --from 2026-01-01 --through 2026-12-31 --asset"
    expect output("{journal} van", open: "2026-03-31") == """
      Period      Entry      Class     Account                       Debit     Credit
      2026-03-31  disposals  Vehicles  Cost                           0.00  24,000.00
      2026-03-31  disposals  Vehicles  Accumulated depreciation  12,000.00       0.00
      2026-03-31  disposals  Vehicles  Proceeds                  13,000.00       0.00
      2026-03-31  disposals  Vehicles  Gain or loss                   0.00   1,000.00
      Total                                                      25,000.00  25,000.00

      """
    expect run_command("{journal} car") == refused("car isn't in assets.csv")
  })
}

test "a closed period's journal stands, and the next one has the corrections" with scenarios {
  with_adopted(shop, () => {
    first_quarter = "journal c --from 2026-03-31 --through 2026-03-31"
    shown = output(first_quarter, open: "2026-03-31")
    _ = output("close c --through 2026-03-31 --accept")
    correct_shop()
    expect output(first_quarter) == shown
    expect output("journal c --from 2026-01-01 --through 2026-07-15", open: "2026-06-30") == """
      Period      Entry         Class     Account                       Debit     Credit
      2026-03-31  adjustment    Office    Cost                           0.00   1,666.67
      2026-03-31  adjustment    Office    Accumulated depreciation     522.24       0.00
      2026-03-31  adjustment    Office    Depreciation                   0.00     261.13
      2026-03-31  adjustment    Office    Proceeds                     900.00       0.00
      2026-03-31  adjustment    Office    Gain or loss                 505.56       0.00
      2026-03-31  additions     Office    Cost                      12,000.00       0.00
      2026-03-31  additions     Office    Purchases                      0.00  12,000.00
      2026-03-31  disposals     General   Cost                           0.00     600.00
      2026-03-31  disposals     General   Accumulated depreciation     600.00       0.00
      2026-03-31  disposals     Vehicles  Cost                           0.00  24,000.00
      2026-03-31  disposals     Vehicles  Accumulated depreciation  12,000.00       0.00
      2026-03-31  disposals     Vehicles  Proceeds                  13,000.00       0.00
      2026-03-31  disposals     Vehicles  Gain or loss                   0.00   1,000.00
      2026-03-31  depreciation  Office    Accumulated depreciation       0.00     861.11
      2026-03-31  depreciation  Office    Depreciation                 861.11       0.00
      2026-06-30  transfer      Office    Cost                           0.00  12,000.00
      2026-06-30  transfer      Office    Accumulated depreciation     600.00       0.00
      2026-06-30  transfer      Plant     Cost                      12,000.00       0.00
      2026-06-30  transfer      Plant     Accumulated depreciation       0.00     600.00
      2026-06-30  adjustment    Vehicles  Proceeds                       0.00   1,500.00
      2026-06-30  adjustment    Vehicles  Gain or loss               1,500.00       0.00
      2026-06-30  additions     Plant     Cost                       1,900.00       0.00
      2026-06-30  additions     Plant     Purchases                      0.00   1,900.00
      2026-06-30  depreciation  Office    Accumulated depreciation       0.00     261.11
      2026-06-30  depreciation  Office    Depreciation                 261.11       0.00
      2026-06-30  depreciation  Plant     Accumulated depreciation       0.00     700.00
      2026-06-30  depreciation  Plant     Depreciation                 700.00       0.00
      Total                                                         57,350.02  57,350.02

      """
  })
}

test "a journal has the periods that end between its dates, unless they're posted" with scenarios {
  with_adopted(shop, () => {
    for dates in ["2025-12-31 --through 2026-03-31", "2001-01-01 --through 2001-03-31"] {
      expect run_command("journal c --from {dates}") == already_posted("2025-12-31")
    }

    with_no_entries: List<(Str, Str?)> = [
      ("2025-10-01 --through 2025-12-30", none),
      ("2026-01-01 --through 2026-03-30", none),
      ("2031-01-01 --through 9999-12-31", "2031-03-31"),
    ]
    for (dates, open) in with_no_entries {
      expect output("journal c --from {dates} --csv", open)
        == "Period,Entry,Class,Account,Debit,Credit\n"
      expect output("journal c --from {dates}", open) == """
        Period  Entry  Class  Account  Debit  Credit
        Total                           0.00    0.00

        """
    }

    reversed = run_command("journal c --from 2026-03-31 --through 2026-03-30")
    expect (reversed.exit_code, reversed.stdout) == (2, "")
    expect reversed.stderr.contains("--from is after --through")
  })
}

test "a journal has a warning until its period is closed" with scenarios {
  journal = "journal c --from 2025-01-01 --through 2025-12-31"
  with_adopted(courier, () => {
    write_file("c/events.csv", van_sold)
    stdout = """
      Period      Entry      Class     Account                       Debit     Credit
      2025-12-31  disposals  Vehicles  Cost                           0.00  10,000.00
      2025-12-31  disposals  Vehicles  Accumulated depreciation   3,000.00       0.00
      2025-12-31  disposals  Vehicles  Proceeds                   8,000.00       0.00
      2025-12-31  disposals  Vehicles  Gain or loss                   0.00   1,000.00
      Total                                                      11,000.00  11,000.00

      """
    expect run_command(journal) == CommandResult { stdout, stderr: warning("2025-12-31") }

    _ = output("close c --through 2025-12-31")
    expect run_command(journal) == CommandResult { stdout }
  })
}

// The van's quarters, from the one that it's adopted through. It has no entries after 2026.
const quarter_ends: List<Text> = [
  "2024-12-31", "2025-03-31", "2025-06-30", "2025-09-30", "2025-12-31", "2026-03-31", "2026-06-30",
  "2026-09-30", "2026-12-31", "2027-03-31", "2027-06-30",
]

type Quarter = Int where 1 <= it <= 10
type PastQuarter = Int where 0 <= it <= 8
type Nudge = Int where -1 <= it <= 1

// The last day of a quarter, or a day beside it.
data NearEnd { quarter: Quarter, days: Nudge }

fn NearEnd.text(self) -> Text {
  "{time.Date.read(quarter_ends[@quarter])?.plus_days(@days) else panic("that's a date")}"
}

test "a journal names its first open period, and one with no warning never changes" (
  closed: PastQuarter,
  a: NearEnd,
  b: NearEnd,
  as_csv: Bool,
  is_for_one_asset: Bool,
) with scenarios {
  (from, through) = (min(a.text(), b.text()), max(a.text(), b.text()))
  journal = "journal c --from {from} --through {through}"
    + (if as_csv { " --csv" } else { "" })
    + (if is_for_one_asset { " --asset van" } else { "" })
  first_open = quarter_ends[closed + 1..].first_where(last_day => from <= last_day <= through)
  with_client(courier, () => {
    _ = output(courier.adopt().replace("yearly", "quarterly"))
    _ = output("close c --through {quarter_ends[closed]}")
    shown = run_command(journal)
    expect (shown.exit_code, shown.stderr) == (0, warning(first_open))

    write_file("c/assets.csv", courier.assets.replace("10000,4000,48", "12000,1000,60"))
    _ = output("close c --through 2026-12-31 --accept")
    if shown.stderr.is_empty() { expect run_command(journal) == shown }
  })
}
