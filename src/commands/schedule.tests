// The commands `schedule` and `compare`.
import server/scenarios { run_command, write_file }
import ../main { output, report, with_adopted }
import ./clients { no_events, pottery, workshop }

test "a schedule has the old closed figures, and then the new ones" with scenarios {
  with_adopted(workshop, () => {
    expect run_command("schedule c --asset lathe").stdout == """
      Asset  Period  Status  Opening   Added  Charge  Rounding  Catch-up  Disposed  Remaining
      lathe  FY2018  closed     0.00  100.00   33.33      0.00      0.00      0.00      66.67
      lathe  FY2019  closed    66.67    0.00   33.33      0.00      0.00      0.00      33.34
      lathe  FY2020  open      33.34    0.00   33.33      0.01      0.00      0.00       0.00

      """
    expect report("schedule c --by asset") == [
      "lathe 2018-01-01 to 2020-12-31 part closed 0.00 100.00 99.99 0.01 0.00 0.00 0.00",
      "van 2019-01-01 to 2022-12-31 part closed 0.00 10000.00 9000.00 0.00 0.00 0.00 1000.00",
    ]
  })
}

test "a comparison matches in the closed years, and shows where the schedules part" with scenarios {
  with_adopted(workshop, () => {
    write_file("c/events.csv", "{no_events}van,2019-06-01,revised_life,,24,\n")
    write_file(
      "c/assets.csv",
      workshop.assets.replace("100.00", "130.00") + "desk,2020-01-01,50,0,12,equal,\n",
    )
    expect report("compare c") == [
      "lathe FY2018 closed 33.33 33.33 0.00 66.67 66.67",
      "lathe FY2019 closed 33.33 33.33 0.00 33.34 33.34",
      "lathe FY2020 open 33.33 63.34 30.01 0.01 0.00",
      "van FY2019 closed 4000.00 4000.00 0.00 6000.00 6000.00",
      "van FY2020 open 2400.00 5000.00 2600.00 3600.00 1000.00",
      "van FY2021 open 1440.00 0.00 -1440.00 2160.00 1000.00",
      "van FY2022 open 1160.00 0.00 -1160.00 1000.00 1000.00",
      "desk FY2020 open 0.00 50.00 50.00 0.00 0.00",
    ]
    expect report("compare c --asset van --by asset")
      == ["van 2019-01-01 to 2022-12-31 part closed 9000.00 9000.00 0.00 1000.00 1000.00"]
  })
}

test "a comparison by asset spans whole periods, even if they end inside a month" with scenarios {
  with_adopted(pottery, () => {
    expect output("compare c --by asset") == """
      Asset  Period                    Status       Old charge  New charge  Difference  Old remaining  New remaining
      007    2024-04-06 to 2027-10-05  part closed    9,000.00    7,392.86   -1,607.14       1,000.00         750.00
      kiln   2024-09-06 to 2026-09-05  part closed    6,000.00    6,900.00      900.00           0.00           0.00

      """
  })
}
