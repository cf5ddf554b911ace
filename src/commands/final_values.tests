// Revised final values, and the refusal of one that's too high.
import server/scenarios { read_file, run_command, write_file }
import ../main { output, refused, report, with_adopted, with_client }
import ./clients { bakery, courier, no_events, pottery, workshop }

test "a revised final value changes the charges from then on, and not the old ones" with scenarios {
  with_adopted(bakery, () => {
    expect output("schedule c") == """
      Asset    Period  Status    Opening      Added    Charge  Rounding  Catch-up  Disposed  Remaining
      van      FY2024  closed       0.00  24,000.00  5,000.00      0.00      0.00      0.00  19,000.00
      van      FY2025  closed  19,000.00       0.00  5,000.00      0.00      0.00      0.00  14,000.00
      van      FY2026  open    14,000.00       0.00  4,000.00      0.00      0.00      0.00  10,000.00
      van      FY2027  open    10,000.00       0.00  4,000.00      0.00      0.00      0.00   6,000.00
      laptops  FY2025  closed       0.00   5,000.00  1,566.68      0.00      0.00      0.00   3,433.32
      laptops  FY2026  open     3,433.32       0.00  1,686.67     -0.01     59.99      0.00   1,686.67
      laptops  FY2027  open     1,686.67       0.00  1,686.67      0.00      0.00      0.00       0.00
      tills    FY2024  closed       0.00   1,200.00  1,000.00      0.00      0.00      0.00     200.00
      tills    FY2026  open       200.00       0.00    150.00      0.00      0.00      0.00      50.00
      oven     FY2025  closed       0.00   9,000.00  2,411.14      0.00      0.00      0.00   6,588.86
      oven     FY2026  open     6,588.86       0.00  1,765.19      0.02      0.00      0.00   4,823.65
      oven     FY2027  open     4,823.65       0.00    323.65      0.00      0.00      0.00   4,500.00
      racks    FY2026  open         0.00  10,000.00  3,687.50      0.00      0.00  4,437.50   1,875.00
      racks    FY2027  open     1,875.00       0.00    874.99      0.00      0.00      0.00   1,000.01

      """
    expect output("schedule c --by period --asset racks") == """
      Asset  Period      Status   Opening      Added    Charge  Rounding  Catch-up  Disposed  Remaining
      racks  2026-03-31  open        0.00  10,000.00  1,500.00      0.00      0.00      0.00   8,500.00
      racks  2026-06-30  open    8,500.00       0.00    875.00      0.00      0.00  2,125.00   5,500.00
      racks  2026-09-30  open    5,500.00       0.00    875.00      0.00      0.00      0.00   4,625.00
      racks  2026-12-31  open    4,625.00       0.00    437.50      0.00      0.00  2,312.50   1,875.00
      racks  2027-03-31  open    1,875.00       0.00    437.49      0.00      0.00      0.00   1,437.51
      racks  2027-06-30  open    1,437.51       0.00    437.50      0.00      0.00      0.00   1,000.01

      """
    expect output("compare c --asset van") == """
      Asset  Period  Status  Old charge  New charge  Difference  Old remaining  New remaining
      van    FY2024  closed    5,000.00    5,000.00        0.00      19,000.00      19,000.00
      van    FY2025  closed    5,000.00    5,000.00        0.00      14,000.00      14,000.00
      van    FY2026  open      5,000.00    4,000.00   -1,000.00       9,000.00      10,000.00
      van    FY2027  open      5,000.00    4,000.00   -1,000.00       4,000.00       6,000.00

      """
  })
}

test "a revision in a closed period is caught up, and a later one replaces it" with scenarios {
  with_adopted(bakery, () => {
    expect output("close c --through 2026-03-31 --accept") == """
      Asset    Period      Old class  Cost  Rounding  Catch-up  Disposed  Remaining  Cost removed  Proceeds
      laptops  2026-03-31             0.00     -0.01     59.99      0.00     -59.98          0.00      0.00
      oven     2026-03-31             0.00      0.02      0.00      0.00      -0.02          0.00      0.00
      Total                           0.00      0.01     59.99      0.00     -60.00          0.00      0.00
      Closed through 2026-03-31.

      """
    journal = "journal c --from 2026-01-01 --through 2026-12-31 --asset tills"
    expect output(journal, open: "2026-06-30") == """
      Period      Entry         Class   Account                    Debit  Credit
      2026-06-30  depreciation  Office  Accumulated depreciation    0.00  150.00
      2026-06-30  depreciation  Office  Depreciation              150.00    0.00
      Total                                                       150.00  150.00

      """

    events = bakery.events + "van,2027-01-01,revised_final_value,3000.00,,,\n"
    write_file("c/events.csv", events)
    expect output("schedule c --asset van") == """
      Asset  Period  Status         Opening      Added    Charge  Rounding  Catch-up  Disposed  Remaining
      van    FY2024  closed            0.00  24,000.00  5,000.00      0.00      0.00      0.00  19,000.00
      van    FY2025  closed       19,000.00       0.00  5,000.00      0.00      0.00      0.00  14,000.00
      van    FY2026  part closed  14,000.00       0.00  4,000.00      0.00      0.00      0.00  10,000.00
      van    FY2027  open         10,000.00       0.00  7,000.00      0.00      0.00      0.00   3,000.00

      """

    write_file("c/events.csv", events + "van,2027-06-01,revised_final_value,,,,\n")
    expect run_command("schedule c")
      == refused("events.csv: line 10: revised_final_value needs amount, and no other value")
  })
}

test "a final value that's raised to the value remaining adds no line" with scenarios {
  with_adopted(workshop, () => {
    write_file("c/events.csv", "{no_events}van,2020-06-01,revised_final_value,6000,,\n")
    first_year = "van FY2019 closed 0.00 10000.00 4000.00 0.00 0.00 0.00 6000.00"
    expect report("schedule c --asset van") == [first_year]
    _ = output("close c --through 2021-12-31 --accept")
    expect report("schedule c --asset van") == [first_year]
    expect report("adjustments c").is_empty()
  })
}

test "a final value above the value remaining stops every command" with scenarios {
  command = each(
    "schedule c --asset lathe",
    "compare c",
    "adjustments c",
    "close c --through 2020-12-31 --accept",
    "journal c --from 2020-01-01 --through 2020-12-31",
    "balances c --through 2020-12-31",
    workshop.adopt(),
  )
  with_client(workshop, () => {
    if command != workshop.adopt() { _ = output(workshop.adopt()) }
    saved = read_file("c/closed.json")
    write_file("c/events.csv", "{no_events}van,2020-06-01,revised_final_value,6000.01,,\n")
    expect run_command(command) == refused(
      "events.csv: line 2: the final value of van would be 6000.01, "
        + "which is above the 6000.00 remaining before that period's charge, "
        + "so enter at most 6000.00"
    )
    expect read_file("c/closed.json") == saved
  })
}

test "the amount in a refusal stops the charges, even if a disposal follows" with scenarios {
  (entered, later_events, problem, highest, too_high, line) = each(
    (
      "9000",
      "van,2025-06-01,disposal,,,50%",
      "4500.00, which is above the 3500.00",
      "7000.00",
      "7000.01",
      "7000.00 0.00 0.00 0.00 0.00 3500.00 3500.00",
    ),
    (
      "9500",
      "van,2025-06-01,disposal,,,75%\nvan,2025-09-01,improvement,500,,",
      "2375.00, which is above the 2250.00",
      "9000.01",
      "9000.02",
      "7000.00 500.00 0.00 0.00 0.00 5250.00 2250.00",
    ),
  )
  events = "{no_events}van,2025-03-01,revised_final_value,AMOUNT,,\n{later_events}\n"
  with_adopted(courier, () => {
    write_file("c/events.csv", events.replace("AMOUNT", entered))
    expect run_command("schedule c") == refused(
      "events.csv: line 2: the final value of van would be {problem} remaining "
        + "before that period's charge, so enter at most {highest}"
    )

    write_file("c/events.csv", events.replace("AMOUNT", too_high))
    expect run_command("schedule c").stderr.ends_with("at most {highest}\n")

    write_file("c/events.csv", events.replace("AMOUNT", highest))
    expect report("schedule c")[2..] == ["van FY2025 open {line}"]
  })
}

test "of two revisions in a period, the later one is blamed, wherever its line is" with scenarios {
  with_adopted(pottery, () => {
    write_file(
      "c/events.csv",
      pottery.events + """
        kiln,2025-06-20,revised_final_value,6000.00,,,
        kiln,2025-06-10,revised_final_value,100.00,,,
        kiln,2025-07-05,disposal,,,1 of 3,
        """,
    )
    expect run_command("adjustments c") == refused(
      "events.csv: line 4: the final value of kiln would be 4000.00, "
        + "which is above the 2950.00 remaining before that period's charge, "
        + "so enter at most 4425.00"
    )
  })
}
