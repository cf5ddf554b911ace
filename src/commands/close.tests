// Proposing adjustments, and closing the periods that book them.
import server/scenarios { CommandResult, read_file, run_command, wait, write_file }
import ../main { output, refused, report, with_adopted, with_client }
import ./clients { classed, correct_shop, no_events, pottery, sales, shop, workshop }

test "old rounding is proposed apart from what was entered late" with scenarios {
  with_adopted(workshop, () => {
    expect report("adjustments c") == ["lathe 2020-12-31  0.00 0.01 0.00 0.00 -0.01 0.00 0.00"]

    write_file(
      "c/events.csv",
      "{no_events}van,2019-06-01,disposal,,,10%\nlathe,2019-03-01,improvement,50,,\n",
    )
    expect run_command("adjustments c").stdout == """
      Asset  Period      Old class   Cost  Rounding  Catch-up  Disposed  Remaining  Cost removed  Proceeds
      lathe  2020-12-31             50.00      0.01     25.00      0.00      24.99          0.00      0.00
      van    2020-12-31              0.00      0.00   -400.00  1,000.00    -600.00      1,000.00      0.00
      Total                         50.00      0.01   -375.00  1,000.00    -575.01      1,000.00      0.00

      """
  })
}

test "the list of adjustments has transfers, cost removed and proceeds" with scenarios {
  with_adopted(shop, () => {
    expect output("close c --through 2026-03-31 --accept") == """
      Asset    Period      Old class  Cost  Rounding  Catch-up  Disposed  Remaining  Cost removed  Proceeds
      laptops  2026-03-31             0.00     -0.01   -261.12  1,405.56  -1,144.43      1,666.67    900.00
      Total                           0.00     -0.01   -261.12  1,405.56  -1,144.43      1,666.67    900.00
      Closed through 2026-03-31.

      """
    correct_shop()
    expect output("adjustments c") == """
      Asset  Period      Old class  Cost  Rounding  Catch-up  Disposed  Remaining  Cost removed   Proceeds
      van    2026-06-30             0.00      0.00      0.00      0.00       0.00          0.00  -1,500.00
      press  2026-06-30  Office     0.00      0.00      0.00      0.00       0.00          0.00       0.00
      Total                         0.00      0.00      0.00      0.00       0.00          0.00  -1,500.00

      """
  })
}

test "a class, cost removed or proceeds needs --accept, and isn't in the schedules" with scenarios {
  (file, contents, line) = each(
    ("c/assets.csv", classed("Plant", "General"), "General 0.00 0.00 0.00 0.00 0.00 0.00 0.00"),
    (
      "c/events.csv",
      "{sales}lathe,2022-01-01,disposal,30%,5\n",
      " 0.00 0.00 0.00 0.00 0.00 5.00 0.00",
    ),
    (
      "c/events.csv",
      "{sales}lathe,2022-01-01,disposal,25%,\n",
      " 0.00 0.00 0.00 0.00 0.00 0.00 -5.00",
    ),
  )
  with_adopted(workshop, () => {
    write_file("c/events.csv", "{sales}lathe,2022-01-01,disposal,25%,5\n")
    expect run_command("close c --through 2023-12-31 --accept").exit_code == 0
    shown = (report("schedule c"), report("compare c"))
    expect report("schedule c --asset lathe").size == 3

    write_file(file, contents)
    expect report("adjustments c") == ["lathe 2024-12-31 {line}"]
    expect run_command("close c --through 2024-12-31").stderr.contains("add --accept")
    expect run_command("close c --through 2024-12-31 --accept").exit_code == 0
    expect report("adjustments c").is_empty()
    expect (report("schedule c"), report("compare c")) == shown
  })
}

test "closing books the adjustments once, and only if they're accepted" with scenarios {
  with_adopted(workshop, () => {
    proposed = run_command("adjustments c").stdout
    expect run_command("close c --through 2020-12-31") == refused(
      "closing would book adjustments: see `handover adjustments`, and then add --accept"
    )
    expect run_command("close c --through 2020-12-31 --accept")
      == CommandResult { stdout: "{proposed}Closed through 2020-12-31.\n" }
    expect run_command("close c --through 2021-12-31")
      == CommandResult { stdout: "No adjustments are needed.\nClosed through 2021-12-31.\n" }

    saved = read_file("c/closed.json")
    expect run_command("close c --through 2019-12-31")
      == CommandResult { stdout: "2019-12-31 was already closed, so nothing changed.\n" }
    expect run_command("close c --through 2921-12-31").exit_code == 1
    expect read_file("c/closed.json") == saved
  })
}

test "a close that needs --accept prints and saves nothing without it" with scenarios {
  with_adopted(pottery, () => {
    saved = read_file("c/closed.json")
    expect run_command("close c --through 2025-05-05") == refused(
      "closing would book adjustments: see `handover adjustments`, and then add --accept"
    )
    expect read_file("c/closed.json") == saved
  })
}

test "closing several periods fixes the figures that were shown for all of them" with scenarios {
  with_adopted(workshop, () => {
    shown = report("schedule c --asset van")
    expect run_command("close c --through 2021-12-31 --accept").exit_code == 0

    write_file("c/events.csv", "{no_events}van,2021-06-01,disposal,,,50%\n")
    expect report("schedule c --asset van")
      == shown[..3].map(line => line.replace("open", "closed"))
        + ["van FY2022 open 2160.00 0.00 580.00 0.00 -720.00 1800.00 500.00"]
  })
}

test "what's entered after a close can't reach the closed figures" with scenarios {
  with_adopted(workshop, () => {
    expect run_command("close c --through 2020-12-31 --accept").exit_code == 0
    before = report("schedule c --asset lathe")

    write_file("c/assets.csv", workshop.assets.replace("100.00,0.00", "100.00,20.00"))
    write_file("c/events.csv", "{no_events}lathe,2018-06-01,revised_life,,48,\n")
    expect report("schedule c --asset lathe")
      == before + ["lathe FY2021 open 0.00 0.00 20.00 0.00 -40.00 0.00 20.00"]
  })
}

// The simulated clock starts on 2027-03-01, just after 09:00 UTC.
test "a period can be closed on its last day, and not the day before" with scenarios {
  with_client(workshop, () => {
    expect run_command("adopt c --periods yearly --year-end 03-02 --through 2026-03-02").exit_code
      == 0
    close = "close c --through 2027-03-02 --accept"
    wait(14h)
    expect run_command(close) == refused("2027-03-02 is in the future, so it can't be closed yet")
    wait(1h)
    expect run_command(close).exit_code == 0
  })
}
