// Adopting a client, and the calendar that this fixes.
import server/scenarios { read_file, run_command, write_file }
import ../main { output, refused, report, with_client }
import ./clients { courier, workshop }

test "adopting needs the exact end of a past period, and happens once" with scenarios {
  with_client(workshop, () => {
    expect run_command(each("schedule c", "close c --through 2019-12-31")) == refused(
      "that folder has no closed.json: restore it, or for a new client run `handover adopt`"
    )
    expect run_command(workshop.adopt().replace("2019-12-31", "2019-12-30"))
      == refused("2019-12-30 doesn't end a period: it's in 2019-01-01 to 2019-12-31")
    expect run_command(workshop.adopt().replace("2019", "2919"))
      == refused("2919-12-31 is in the future, so it can't be closed yet")
    expect run_command(workshop.adopt().replace("2019", "0219"))
      == refused("the old module knows only the financial years 1000 to 9999")
    expect read_file("c/closed.json") is none

    expect run_command(workshop.adopt()).exit_code == 0
    saved = read_file("c/closed.json")
    expect run_command(workshop.adopt().replace("2019", "2018"))
      == refused("this client has already been adopted, and its closed figures stand")
    expect read_file("c/closed.json") == saved
  })
}

test "the schedule follows the client's own calendar" with scenarios {
  with_client(workshop, () => {
    calendar = "--periods 4-4-5 --year-end 06-30 --week-end sunday"
    expect run_command("adopt c {calendar} --through 2018-05-20").exit_code == 0
    expect report("schedule c --asset lathe --by period")[..3] == [
      "lathe 2018-05-20 closed 0.00 100.00 2.78 0.00 0.00 0.00 97.22",
      "lathe 2018-06-24 open 97.22 0.00 2.78 0.00 0.00 0.00 94.44",
      "lathe 2018-07-22 open 94.44 0.00 2.77 0.00 0.00 0.00 91.67",
    ]
    expect report("schedule c --asset lathe")[0]
      == "lathe FY2018 part closed 0.00 100.00 5.56 0.00 0.00 0.00 94.44"
  })
}

test "a year may end on any day, and weeks end on Saturday unless you say" with scenarios {
  (calendar, last_day, next) = each(
    ("yearly --year-end 04-05", "2019-04-05", "2020-04-05"),
    ("yearly --year-end 02-29", "2019-02-28", "2020-02-29"),
    ("4-4-5 --year-end 06-30", "2018-05-19", "2018-06-30"),
  )
  with_client(workshop, () => {
    expect run_command("adopt c --periods {calendar} --through {last_day}").exit_code == 0
    lines = report("schedule c --asset lathe --by period")
    expect lines[0].starts_with("lathe {last_day} closed ")
    expect lines[1].starts_with("lathe {next} open ")
  })
}

test "a 4-4-5 year that ends around New Year is named for most of its days" with scenarios {
  with_client(courier, () => {
    write_file("c/assets.csv", courier.assets + "oven,2021-01-03,2400,0,24,equal,,Plant\n")
    expect output("adopt c --periods 4-4-5 --year-end 01-03 --through 2024-12-28")
      == "Closed through 2024-12-28 with the old module's figures.\n"
    expect output("schedule c") == """
      Asset  Period  Status   Opening      Added    Charge  Rounding  Catch-up  Disposed  Remaining
      van    FY2023  closed      0.00  10,000.00  1,500.00      0.00      0.00      0.00   8,500.00
      van    FY2024  closed  8,500.00       0.00  1,500.00      0.00      0.00      0.00   7,000.00
      van    FY2025  open    7,000.00       0.00  1,500.00      0.00      0.00      0.00   5,500.00
      van    FY2026  open    5,500.00       0.00  1,500.00      0.00      0.00      0.00   4,000.00
      oven   FY2021  closed      0.00   2,400.00  1,200.00      0.00      0.00      0.00   1,200.00
      oven   FY2022  closed  1,200.00       0.00  1,200.00      0.00      0.00      0.00       0.00

      """
    expect report("compare c --asset oven") == [
      "oven FY2021 closed 1200.00 1200.00 0.00 1200.00 1200.00",
      "oven FY2022 closed 1200.00 1200.00 0.00 0.00 0.00",
    ]
  })
}
