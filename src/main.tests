// These tests run the real main, and the real C code, on a simulated machine.
import csv
import server/scenarios {
  CommandResult, check_all_or_nothing, check_concurrent, read_file, run_command, start_command,
  wait, write_file,
}
import time
import ./checksum

// A client's two files, which go in the folder c, and the periods that it's adopted with.
data SampleClient { assets: Text, events: Text = no_events, periods: Text, through: Text }

fn SampleClient.adopt(self) -> Text {
  "adopt c --periods {@periods} --year-end 12-31 --through {@through}"
}

const no_events = "asset,date,event,amount,life_months,share\n"

// The old module's rounding leaves a cent on the lathe.
const workshop = SampleClient {
  assets: """
    asset,in_service,cost,final_value,life_months,method,rate
    lathe,2018-05-01,100.00,0.00,36,equal,
    van,2019-02-01,10000.00,1000.00,48,declining,40%

    """,
  periods: "yearly",
  through: "2019-12-31",
}

// It has several classes, and disposals on both sides of the handover.
const shop = SampleClient {
  assets: """
    asset,in_service,cost,final_value,life_months,method,rate,class
    van,2024-01-10,24000.00,0.00,48,equal,,Vehicles
    laptops,2025-01-20,5000.00,300.00,36,equal,,Office
    desk,2024-01-01,1200.00,0.00,60,equal,,Office
    tills,2021-05-03,1200.01,0.00,3,equal,,
    press,2026-01-05,12000.00,0.00,60,equal,,Office

    """,
  events: """
    asset,date,event,amount,life_months,share,proceeds
    van,2026-02-15,disposal,,,100%,13000.00
    laptops,2025-08-01,disposal,,,1 of 3,900.00
    desk,2025-05-01,disposal,,,100%,500.00
    tills,2026-03-01,disposal,,,1 of 2,
    press,2026-05-20,improvement,1900.00,,,

    """,
  periods: "quarterly",
  through: "2025-12-31",
}

// It has revised its final values, on both sides of the handover.
const bakery = SampleClient {
  assets: """
    asset,in_service,cost,final_value,life_months,method,rate,class
    van,2024-01-10,24000.00,4000.00,48,equal,,Vehicles
    laptops,2025-01-20,5000.00,300.00,36,equal,,Office
    tills,2024-01-03,1200.00,200.00,12,equal,,Office
    oven,2025-01-06,9000.00,500.00,48,declining,30.0%,Plant
    racks,2026-01-05,10000.00,1000.00,18,equal,,Plant

    """,
  events: """
    asset,date,event,amount,life_months,share,proceeds
    van,2026-02-15,revised_final_value,6000.00,,,
    laptops,2025-08-01,revised_final_value,0.00,,,
    tills,2026-05-10,revised_final_value,50.00,,,
    oven,2026-01-01,revised_final_value,4500.00,,,
    racks,2026-04-20,revised_final_value,2000.01,,,
    racks,2026-04-20,disposal,,,1 of 4,1500.00
    racks,2026-10-01,disposal,,,1 of 2,

    """,
  periods: "quarterly",
  through: "2025-12-31",
}

// It has one van, which opens 2025 at 7,000.00.
const courier = SampleClient {
  assets: """
    asset,in_service,cost,final_value,life_months,method,rate,class
    van,2023-01-01,10000,4000,48,equal,,Vehicles

    """,
  periods: "yearly",
  through: "2024-12-31",
}

// Runs a scene with the client's two files, and no closed.json.
fn with_client(sample: SampleClient, scene: fn()) {
  scenarios.run(
    main,
    autostart: false,
    files: [("c/assets.csv", sample.assets), ("c/events.csv", sample.events)],
    scene,
  )
}

fn with_adopted(sample: SampleClient, scene: fn()) {
  with_client(sample, () => {
    expect output(sample.adopt())
      == "Closed through {sample.through} with the old module's figures.\n"
    scene()
  })
}

// What standard error has, for a journal with this first open period.
fn warning(open: Str?) -> Text {
  last_day = open else return ""
  "handover: the period ending {last_day} is still open, so this journal may change: "
    + "close before posting\n"
}

// Returns what a command prints, which has to succeed, with no warning but about `open`.
fn output(command: Str, open: Str? = none) -> Text {
  result = run_command(command)
  expect (result.exit_code, result.stderr) == (0, warning(open))
  result.stdout
}

// Returns a report's CSV lines without the headings, and with spaces between their cells.
fn report(command: Str, open: Str? = none) -> List<Text> {
  csv.rows(output("{command} --csv", open), ',')[1..].map(cells => cells.join(" "))
}

fn refused(message: Str) -> CommandResult {
  CommandResult { exit_code: 1, stderr: "handover: {message}\n" }
}

test "a schedule has the old closed figures, and then the new ones" with scenarios {
  with_adopted(workshop, () => {
    expect run_command("schedule c --asset lathe").stdout == """
      Asset  Period  Status  Opening   Added  Charge  Rounding  Catch-up  Disposed  Remaining
      lathe  FY2018  closed     0.00  100.00   33.33      0.00      0.00      0.00      66.67
      lathe  FY2019  closed    66.67    0.00   33.33      0.00      0.00      0.00      33.34
      lathe  FY2020  open      33.34    0.00   33.33      0.01      0.00      0.00       0.00

      """
    expect report("schedule c --by asset") == [
      "lathe 2018-01-01 to 2020-12-31 part closed 0.00 100.00 99.99 0.01 0.00 0.00 0.00",
      "van 2019-01-01 to 2022-12-31 part closed 0.00 10000.00 9000.00 0.00 0.00 0.00 1000.00",
    ]
  })
}

test "the schedule follows the client's own calendar" with scenarios {
  with_client(workshop, () => {
    calendar = "--periods 4-4-5 --year-end 06-30 --week-end sunday"
    expect run_command("adopt c {calendar} --through 2018-05-20").exit_code == 0
    expect report("schedule c --asset lathe --by period")[..3] == [
      "lathe 2018-05-20 closed 0.00 100.00 2.78 0.00 0.00 0.00 97.22",
      "lathe 2018-06-24 open 97.22 0.00 2.78 0.00 0.00 0.00 94.44",
      "lathe 2018-07-22 open 94.44 0.00 2.77 0.00 0.00 0.00 91.67",
    ]
    expect report("schedule c --asset lathe")[0]
      == "lathe FY2018 part closed 0.00 100.00 5.56 0.00 0.00 0.00 94.44"
  })
}

test "a year may end on any day, and weeks end on Saturday unless you say" with scenarios {
  (calendar, last_day, next) = each(
    ("yearly --year-end 04-05", "2019-04-05", "2020-04-05"),
    ("yearly --year-end 02-29", "2019-02-28", "2020-02-29"),
    ("4-4-5 --year-end 06-30", "2018-05-19", "2018-06-30"),
  )
  with_client(workshop, () => {
    expect run_command("adopt c --periods {calendar} --through {last_day}").exit_code == 0
    lines = report("schedule c --asset lathe --by period")
    expect lines[0].starts_with("lathe {last_day} closed ")
    expect lines[1].starts_with("lathe {next} open ")
  })
}

test "adopting needs the exact end of a past period, and happens once" with scenarios {
  with_client(workshop, () => {
    expect run_command(each("schedule c", "close c --through 2019-12-31")) == refused(
      "that folder has no closed.json: restore it, or for a new client run `handover adopt`"
    )
    expect run_command(workshop.adopt().replace("2019-12-31", "2019-12-30"))
      == refused("2019-12-30 doesn't end a period: it's in 2019-01-01 to 2019-12-31")
    expect run_command(workshop.adopt().replace("2019", "2919"))
      == refused("2919-12-31 is in the future, so it can't be closed yet")
    expect run_command(workshop.adopt().replace("2019", "0219"))
      == refused("the old module knows only the financial years 1000 to 9999")
    expect read_file("c/closed.json") is none

    expect run_command(workshop.adopt()).exit_code == 0
    saved = read_file("c/closed.json")
    expect run_command(workshop.adopt().replace("2019", "2018"))
      == refused("this client has already been adopted, and its closed figures stand")
    expect read_file("c/closed.json") == saved
  })
}

test "a value that doesn't fit its option is a wrong command line" with scenarios {
  (option, good, bad) = each(
    ("--periods", "yearly", "weekly"),
    ("--through", "2019-12-31", "2019-02-30"),
    ("--year-end", "12-31", "02-30"),
    ("--year-end", "12-31", "2019-12-31"),
  )
  with_client(workshop, () => {
    result = run_command(workshop.adopt().replace("{option} {good}", "{option} {bad}"))
    expect (result.exit_code, result.stdout) == (2, "")
    expect result.stderr.starts_with("handover: {option}")
    expect result.stderr.contains("a month and a day, such as 06-30") == (option == "--year-end")
    expect read_file("c/closed.json") is none
  })
}

test "a mistake in the client's files is reported, and no figures are printed" with scenarios {
  with_adopted(workshop, () => {
    expect run_command("schedule c --asset car") == refused("car isn't in assets.csv")

    write_file("c/assets.csv", workshop.assets.replace("lathe", "lath"))
    expect run_command("schedule c")
      == refused("lathe has closed figures, so it has to stay in assets.csv")

    write_file("c/events.csv", "{no_events}car,2020-01-01,improvement,1,,\n")
    expect run_command("schedule c") == refused("events.csv: line 2: car isn't in assets.csv")

    saved = read_file("c/closed.json") else panic("it was adopted")
    (good, bad) = each(("33.33", "33.34"), (`through":2019`, `through":120000`))
    edited = (checksum.unwrap(saved) else panic("it was just saved")).replace(good, bad)
    write_file("c/closed.json", each(edited, checksum.wrap(edited), saved.bytes.replace(good, bad)))
    expect run_command("schedule c").stderr.starts_with("handover: closed.json is damaged: ")
  })
}

test "a closed figure that was edited is refused, even if it still adds up" with scenarios {
  with_adopted(workshop, () => {
    saved = read_file("c/closed.json") else panic("it was adopted")
    edited = saved.replace("33.33", "93.33").replace("66.67", "6.67")
    write_file("c/closed.json", edited)
    expect run_command(
      each("schedule c", "compare c", "adjustments c", "close c --through 2020-12-31 --accept")
    ) == refused("closed.json is damaged: it has changed since it was saved, so restore it")
    expect read_file("c/closed.json") == edited
  })
}

test "closed.json is refused if any digit changes, or any field is lost" with scenarios {
  with_adopted(workshop, () => {
    if each(false, true) {
      expect run_command("close c --through 2020-12-31 --accept").exit_code == 0
    }

    saved = read_file("c/closed.json") else panic("it was adopted")
    for at, byte in saved.bytes {
      (before, after) = (saved[..at], saved[at + 1..])
      if byte.to_digit(10) is some(digit) {
        write_file("c/closed.json", "{before}{(digit + 1) % 10}{after}")
      } else if byte == ',' and after.find(',') is some(next) {
        write_file("c/closed.json", before + after[next..])
      } else {
        continue
      }

      expect run_command("schedule c").stderr.starts_with("handover: closed.json is damaged: ")
    }
  })
}

const books_without_checksum =
  `{"calendar":{"pattern":"yearly","end_month":12,"end_day":31,"week_end":6},`
    + `"closed_through":2018,"histories":{"lathe":{"closed":[{"period":2018,"balance":`
    + `{"cost":100.00,"charged":33.33,"disposed":0.00,"remaining":66.67,"final_value":0.00},`
    + `"rounding":0.00,"catch_up":0.00}],"unbooked_rounding":0.00,"old_asset":`
    + `{"first_period":2018,"cost":100.00,"final_value":0.00,"life_months":36}}}}`

const books_with_checksum =
  `{"sha256":"3679a02745535dea841b2c0e9f3c6e3c473fca7a2ef2dbc2686dbaae118622bd","books":`
    + books_without_checksum
    + "}"

test "closed.json is read with or without a checksum, and a close gives it one" with scenarios {
  with_client(workshop, () => {
    write_file(
      "c/closed.json",
      each(books_without_checksum.bytes, books_with_checksum.bytes) + each("", "\r\n"),
    )
    first_year = "lathe FY2018 closed 0.00 100.00 33.33 0.00 0.00 0.00 66.67"
    expect report("schedule c")[0] == first_year
    expect run_command("close c --through 2019-12-31 --accept").exit_code == 0
    expect report("schedule c")[0] == first_year
    expect read_file("c/closed.json") is some(saved) and checksum.is_wrapped(saved)
  })
}

test "an event with no headings above it isn't passed over" with scenarios {
  with_adopted(workshop, () => {
    write_file("c/events.csv", "van,2020-06-01,improvement,2400.00,,\n")
    expect run_command("close c --through 2020-12-31 --accept")
      == refused("events.csv: line 1: the headings have to include asset, date, event")
  })
}

test "a client isn't adopted from an assets.csv that has no headings" with scenarios {
  with_client(workshop, () => {
    write_file("c/assets.csv", each("lathe,2018-05-01,100.00,0.00,36,equal,\n", ""))
    expect run_command(workshop.adopt()) == refused(
      "assets.csv: line 1: the headings have to include "
        + "asset, in_service, cost, final_value, life_months, method"
    )
    expect read_file("c/closed.json") is none
  })
}

test "an id can't run as a formula in a spreadsheet" with scenarios {
  with_client(workshop, () => {
    write_file("c/assets.csv", workshop.assets.replace("lathe", "=1+1"))
    expect run_command(workshop.adopt()).exit_code == 0
    expect report("schedule c")[0].starts_with("'=1+1 ")
  })
}

test "CSV that isn't all ASCII begins with a byte-order mark" with scenarios {
  with_client(workshop, () => {
    write_file("c/assets.csv", workshop.assets.replace("lathe", "fräse"))
    expect run_command(workshop.adopt()).exit_code == 0
    expect run_command("schedule c --csv").stdout.starts_with("\u{feff}Asset,")
  })
}

test "a comparison matches in the closed years, and shows where the schedules part" with scenarios {
  with_adopted(workshop, () => {
    write_file("c/events.csv", "{no_events}van,2019-06-01,revised_life,,24,\n")
    write_file(
      "c/assets.csv",
      workshop.assets.replace("100.00", "130.00") + "desk,2020-01-01,50,0,12,equal,\n",
    )
    expect report("compare c") == [
      "lathe FY2018 closed 33.33 33.33 0.00 66.67 66.67",
      "lathe FY2019 closed 33.33 33.33 0.00 33.34 33.34",
      "lathe FY2020 open 33.33 63.34 30.01 0.01 0.00",
      "van FY2019 closed 4000.00 4000.00 0.00 6000.00 6000.00",
      "van FY2020 open 2400.00 5000.00 2600.00 3600.00 1000.00",
      "van FY2021 open 1440.00 0.00 -1440.00 2160.00 1000.00",
      "van FY2022 open 1160.00 0.00 -1160.00 1000.00 1000.00",
      "desk FY2020 open 0.00 50.00 50.00 0.00 0.00",
    ]
    expect report("compare c --asset van --by asset")
      == ["van 2019-01-01 to 2022-12-31 part closed 9000.00 9000.00 0.00 1000.00 1000.00"]
  })
}

test "old rounding is proposed apart from what was entered late" with scenarios {
  with_adopted(workshop, () => {
    expect report("adjustments c") == ["lathe 2020-12-31  0.00 0.01 0.00 0.00 -0.01 0.00 0.00"]

    write_file(
      "c/events.csv",
      "{no_events}van,2019-06-01,disposal,,,10%\nlathe,2019-03-01,improvement,50,,\n",
    )
    expect run_command("adjustments c").stdout == """
      Asset  Period      Old class   Cost  Rounding  Catch-up  Disposed  Remaining  Cost removed  Proceeds
      lathe  2020-12-31             50.00      0.01     25.00      0.00      24.99          0.00      0.00
      van    2020-12-31              0.00      0.00   -400.00  1,000.00    -600.00      1,000.00      0.00
      Total                         50.00      0.01   -375.00  1,000.00    -575.01      1,000.00      0.00

      """
  })
}

test "closing books the adjustments once, and only if they're accepted" with scenarios {
  with_adopted(workshop, () => {
    proposed = run_command("adjustments c").stdout
    expect run_command("close c --through 2020-12-31") == refused(
      "closing would book adjustments: see `handover adjustments`, and then add --accept"
    )
    expect run_command("close c --through 2020-12-31 --accept")
      == CommandResult { stdout: "{proposed}Closed through 2020-12-31.\n" }
    expect run_command("close c --through 2021-12-31")
      == CommandResult { stdout: "No adjustments are needed.\nClosed through 2021-12-31.\n" }

    saved = read_file("c/closed.json")
    expect run_command("close c --through 2019-12-31")
      == CommandResult { stdout: "2019-12-31 was already closed, so nothing changed.\n" }
    expect run_command("close c --through 2921-12-31").exit_code == 1
    expect read_file("c/closed.json") == saved
  })
}

test "what's entered after a close can't reach the closed figures" with scenarios {
  with_adopted(workshop, () => {
    expect run_command("close c --through 2020-12-31 --accept").exit_code == 0
    before = report("schedule c --asset lathe")

    write_file("c/assets.csv", workshop.assets.replace("100.00,0.00", "100.00,20.00"))
    write_file("c/events.csv", "{no_events}lathe,2018-06-01,revised_life,,48,\n")
    expect report("schedule c --asset lathe")
      == before + ["lathe FY2021 open 0.00 0.00 20.00 0.00 -40.00 0.00 20.00"]
  })
}

test "closing several periods fixes the figures that were shown for all of them" with scenarios {
  with_adopted(workshop, () => {
    shown = report("schedule c --asset van")
    expect run_command("close c --through 2021-12-31 --accept").exit_code == 0

    write_file("c/events.csv", "{no_events}van,2021-06-01,disposal,,,50%\n")
    expect report("schedule c --asset van")
      == shown[..3].map(line => line.replace("open", "closed"))
        + ["van FY2022 open 2160.00 0.00 580.00 0.00 -720.00 1800.00 500.00"]
  })
}

const sales = "asset,date,event,share,proceeds\n"

fn classed(lathe: Str, van: Str) -> Text {
  workshop.assets
    .replace("rate", "rate,class")
    .replace("equal,", "equal,,{lathe}")
    .replace("40%", "40%,{van}")
}

test "a class, cost removed or proceeds needs --accept, and isn't in the schedules" with scenarios {
  (file, contents, line) = each(
    ("c/assets.csv", classed("Plant", "General"), "General 0.00 0.00 0.00 0.00 0.00 0.00 0.00"),
    (
      "c/events.csv",
      "{sales}lathe,2022-01-01,disposal,30%,5\n",
      " 0.00 0.00 0.00 0.00 0.00 5.00 0.00",
    ),
    (
      "c/events.csv",
      "{sales}lathe,2022-01-01,disposal,25%,\n",
      " 0.00 0.00 0.00 0.00 0.00 0.00 -5.00",
    ),
  )
  with_adopted(workshop, () => {
    write_file("c/events.csv", "{sales}lathe,2022-01-01,disposal,25%,5\n")
    expect run_command("close c --through 2023-12-31 --accept").exit_code == 0
    shown = (report("schedule c"), report("compare c"))
    expect report("schedule c --asset lathe").size == 3

    write_file(file, contents)
    expect report("adjustments c") == ["lathe 2024-12-31 {line}"]
    expect run_command("close c --through 2024-12-31").stderr.contains("add --accept")
    expect run_command("close c --through 2024-12-31 --accept").exit_code == 0
    expect report("adjustments c").is_empty()
    expect (report("schedule c"), report("compare c")) == shown
  })
}

test "an earlier version's books take classes and proceeds with no adjustment" with scenarios {
  with_client(workshop, () => {
    write_file("c/closed.json", books_with_checksum)
    write_file("c/assets.csv", classed("Plant", ""))
    write_file("c/events.csv", "{sales}lathe,2018-06-01,disposal,1 of 99999,5\n")
    expect run_command("close c --through 2019-12-31")
      == CommandResult { stdout: "No adjustments are needed.\nClosed through 2019-12-31.\n" }
    expect report("adjustments c").is_empty()

    write_file("c/assets.csv", workshop.assets)
    write_file("c/events.csv", no_events)
    expect report("adjustments c") == ["lathe 2020-12-31 Plant 0.00 0.00 0.00 0.00 0.00 0.00 -5.00"]
  })
}

// The press moves to another class, and the van brought in less.
fn correct_shop() {
  write_file("c/assets.csv", shop.assets.trim_suffix("Office\n") + "Plant\n")
  write_file("c/events.csv", shop.events.replace("13000.00", "11500.00"))
}

test "the list of adjustments has transfers, cost removed and proceeds" with scenarios {
  with_adopted(shop, () => {
    expect output("close c --through 2026-03-31 --accept") == """
      Asset    Period      Old class  Cost  Rounding  Catch-up  Disposed  Remaining  Cost removed  Proceeds
      laptops  2026-03-31             0.00     -0.01   -261.12  1,405.56  -1,144.43      1,666.67    900.00
      Total                           0.00     -0.01   -261.12  1,405.56  -1,144.43      1,666.67    900.00
      Closed through 2026-03-31.

      """
    correct_shop()
    expect output("adjustments c") == """
      Asset  Period      Old class  Cost  Rounding  Catch-up  Disposed  Remaining  Cost removed   Proceeds
      van    2026-06-30             0.00      0.00      0.00      0.00       0.00          0.00  -1,500.00
      press  2026-06-30  Office     0.00      0.00      0.00      0.00       0.00          0.00       0.00
      Total                         0.00      0.00      0.00      0.00       0.00          0.00  -1,500.00

      """
  })
}

test "balances are as they were closed, and then as they're corrected" with scenarios {
  with_adopted(shop, () => {
    adopted = output("balances c --through 2025-12-31")
    expect adopted == """
      Class          Cost  Accumulated depreciation  Remaining
      General    1,200.01                  1,200.01       0.00
      Office     5,000.00                  1,566.68   3,433.32
      Vehicles  24,000.00                 12,000.00  12,000.00
      Total     30,200.01                 14,766.69  15,433.32

      """
    shown = output("balances c --through 2026-03-31")
    _ = output("close c --through 2026-03-31 --accept")
    correct_shop()
    expect output("balances c --through 2025-12-31") == adopted
    expect output("balances c --through 2026-03-31") == shown
    expect output("balances c --through 2026-06-30") == """
      Class         Cost  Accumulated depreciation  Remaining
      General     600.01                    600.01       0.00
      Office    3,333.33                  1,566.66   1,766.67
      Plant    13,900.00                  1,300.00  12,600.00
      Total    17,833.34                  3,466.67  14,366.67

      """
  })
}

test "balances need the end of a period, however early or late" with scenarios {
  with_adopted(workshop, () => {
    expect run_command("balances c --through 2019-12-30")
      == refused("2019-12-30 doesn't end a period: it's in 2019-01-01 to 2019-12-31")
    expect report("balances c --through 9999-12-31") == ["General 10100.00 9100.00 1000.00"]
    expect report("balances c --through 1000-12-31").is_empty()
    expect output("balances c --through 1000-12-31") == """
      Class  Cost  Accumulated depreciation  Remaining
      Total  0.00                      0.00       0.00

      """
  })
}

test "classes match exactly, and sort by character code" with scenarios {
  (first, second) = each(("Plant", "plant"), ("Z", "a"), ("10", "9"), ("z", "É"))
  with_adopted(workshop, () => {
    write_file("c/assets.csv", classed(second, first))
    expect report("balances c --through 2020-12-31")
      == ["{first} 10000.00 6400.00 3600.00", "{second} 100.00 100.00 0.00"]
  })
}

const close_first = "an earlier version closed these books, so close another period first, "
  + "but the periods that you close then will have no journal, and have to be posted by hand"

test "an earlier version's books have balances from the end of their next close" with scenarios {
  with_client(workshop, () => {
    write_file("c/closed.json", books_with_checksum)
    _ = output("close c --through 2018-12-31")
    expect run_command("balances c --through 2020-12-31") == refused(close_first)

    _ = output("close c --through 2020-12-31")
    if each(false, true) { _ = output("close c --through 2021-12-31") }
    expect run_command("balances c --through 2019-12-31")
      == refused("this client's balances start at 2020-12-31")
    expect report("balances c --through 2020-12-31") == ["General 10100.00 6500.00 3600.00"]
  })
}

test "an asset's journal has its sale, and the gain on it" with scenarios {
  with_adopted(shop, () => {
    journal = "journal c --from 2026-01-01 --through 2026-12-31 --asset"
    expect output("{journal} van", open: "2026-03-31") == """
      Period      Entry      Class     Account                       Debit     Credit
      2026-03-31  disposals  Vehicles  Cost                           0.00  24,000.00
      2026-03-31  disposals  Vehicles  Accumulated depreciation  12,000.00       0.00
      2026-03-31  disposals  Vehicles  Proceeds                  13,000.00       0.00
      2026-03-31  disposals  Vehicles  Gain or loss                   0.00   1,000.00
      Total                                                      25,000.00  25,000.00

      """
    expect run_command("{journal} car") == refused("car isn't in assets.csv")
  })
}

test "a closed period's journal stands, and the next one has the corrections" with scenarios {
  with_adopted(shop, () => {
    first_quarter = "journal c --from 2026-03-31 --through 2026-03-31"
    shown = output(first_quarter, open: "2026-03-31")
    _ = output("close c --through 2026-03-31 --accept")
    correct_shop()
    expect output(first_quarter) == shown
    expect output("journal c --from 2026-01-01 --through 2026-07-15", open: "2026-06-30") == """
      Period      Entry         Class     Account                       Debit     Credit
      2026-03-31  adjustment    Office    Cost                           0.00   1,666.67
      2026-03-31  adjustment    Office    Accumulated depreciation     522.24       0.00
      2026-03-31  adjustment    Office    Depreciation                   0.00     261.13
      2026-03-31  adjustment    Office    Proceeds                     900.00       0.00
      2026-03-31  adjustment    Office    Gain or loss                 505.56       0.00
      2026-03-31  additions     Office    Cost                      12,000.00       0.00
      2026-03-31  additions     Office    Purchases                      0.00  12,000.00
      2026-03-31  disposals     General   Cost                           0.00     600.00
      2026-03-31  disposals     General   Accumulated depreciation     600.00       0.00
      2026-03-31  disposals     Vehicles  Cost                           0.00  24,000.00
      2026-03-31  disposals     Vehicles  Accumulated depreciation  12,000.00       0.00
      2026-03-31  disposals     Vehicles  Proceeds                  13,000.00       0.00
      2026-03-31  disposals     Vehicles  Gain or loss                   0.00   1,000.00
      2026-03-31  depreciation  Office    Accumulated depreciation       0.00     861.11
      2026-03-31  depreciation  Office    Depreciation                 861.11       0.00
      2026-06-30  transfer      Office    Cost                           0.00  12,000.00
      2026-06-30  transfer      Office    Accumulated depreciation     600.00       0.00
      2026-06-30  transfer      Plant     Cost                      12,000.00       0.00
      2026-06-30  transfer      Plant     Accumulated depreciation       0.00     600.00
      2026-06-30  adjustment    Vehicles  Proceeds                       0.00   1,500.00
      2026-06-30  adjustment    Vehicles  Gain or loss               1,500.00       0.00
      2026-06-30  additions     Plant     Cost                       1,900.00       0.00
      2026-06-30  additions     Plant     Purchases                      0.00   1,900.00
      2026-06-30  depreciation  Office    Accumulated depreciation       0.00     261.11
      2026-06-30  depreciation  Office    Depreciation                 261.11       0.00
      2026-06-30  depreciation  Plant     Accumulated depreciation       0.00     700.00
      2026-06-30  depreciation  Plant     Depreciation                 700.00       0.00
      Total                                                         57,350.02  57,350.02

      """
  })
}

fn already_posted(last_day: Str) -> CommandResult {
  refused("the periods through {last_day} are already posted, so start after that")
}

test "a journal has the periods that end between its dates, unless they're posted" with scenarios {
  with_adopted(shop, () => {
    for dates in ["2025-12-31 --through 2026-03-31", "2001-01-01 --through 2001-03-31"] {
      expect run_command("journal c --from {dates}") == already_posted("2025-12-31")
    }

    with_no_entries: List<(Str, Str?)> = [
      ("2025-10-01 --through 2025-12-30", none),
      ("2026-01-01 --through 2026-03-30", none),
      ("2031-01-01 --through 9999-12-31", "2031-03-31"),
    ]
    for (dates, open) in with_no_entries {
      expect output("journal c --from {dates} --csv", open)
        == "Period,Entry,Class,Account,Debit,Credit\n"
      expect output("journal c --from {dates}", open) == """
        Period  Entry  Class  Account  Debit  Credit
        Total                           0.00    0.00

        """
    }

    reversed = run_command("journal c --from 2026-03-31 --through 2026-03-30")
    expect (reversed.exit_code, reversed.stdout) == (2, "")
    expect reversed.stderr.contains("--from is after --through")
  })
}

test "an earlier version's books have journals after their next close" with scenarios {
  with_client(workshop, () => {
    write_file("c/closed.json", books_with_checksum)
    journal = "journal c --through 2021-12-31 --from"
    expect run_command("{journal} 2021-01-01") == refused(close_first)

    write_file("c/assets.csv", classed("Plant", "Vehicles"))
    write_file("c/events.csv", "{sales}lathe,2018-06-01,disposal,50%,5\n")
    _ = output("close c --through 2020-12-31 --accept")
    expect run_command("{journal} 2020-12-31") == no_journal_through("2020-12-31")
    expect report("{journal} 2021-01-01", open: "2021-12-31") == [
      "2021-12-31 depreciation Vehicles Accumulated depreciation 0.00 1440.00",
      "2021-12-31 depreciation Vehicles Depreciation 1440.00 0.00",
    ]
  })
}

test "a spreadsheet can't run a class as a formula, or change it as a number" with scenarios {
  class = each("=1+1", "0100")
  with_client(workshop, () => {
    write_file("c/assets.csv", classed(class, ""))
    _ = output(workshop.adopt())
    write_file("c/assets.csv", workshop.assets)
    expect report("balances c --through 2019-12-31")[0] == "'{class} 100.00 66.66 33.34"
    expect report("adjustments c")[0].starts_with("lathe 2020-12-31 '{class} ")
    expect report("journal c --from 2020-01-01 --through 2020-12-31", open: "2020-12-31")[0]
      == "2020-12-31 transfer '{class} Cost 0.00 100.00"
  })
}

test "a revised final value changes the charges from then on, and not the old ones" with scenarios {
  with_adopted(bakery, () => {
    expect output("schedule c") == """
      Asset    Period  Status    Opening      Added    Charge  Rounding  Catch-up  Disposed  Remaining
      van      FY2024  closed       0.00  24,000.00  5,000.00      0.00      0.00      0.00  19,000.00
      van      FY2025  closed  19,000.00       0.00  5,000.00      0.00      0.00      0.00  14,000.00
      van      FY2026  open    14,000.00       0.00  4,000.00      0.00      0.00      0.00  10,000.00
      van      FY2027  open    10,000.00       0.00  4,000.00      0.00      0.00      0.00   6,000.00
      laptops  FY2025  closed       0.00   5,000.00  1,566.68      0.00      0.00      0.00   3,433.32
      laptops  FY2026  open     3,433.32       0.00  1,686.67     -0.01     59.99      0.00   1,686.67
      laptops  FY2027  open     1,686.67       0.00  1,686.67      0.00      0.00      0.00       0.00
      tills    FY2024  closed       0.00   1,200.00  1,000.00      0.00      0.00      0.00     200.00
      tills    FY2026  open       200.00       0.00    150.00      0.00      0.00      0.00      50.00
      oven     FY2025  closed       0.00   9,000.00  2,411.14      0.00      0.00      0.00   6,588.86
      oven     FY2026  open     6,588.86       0.00  1,765.19      0.02      0.00      0.00   4,823.65
      oven     FY2027  open     4,823.65       0.00    323.65      0.00      0.00      0.00   4,500.00
      racks    FY2026  open         0.00  10,000.00  3,687.50      0.00      0.00  4,437.50   1,875.00
      racks    FY2027  open     1,875.00       0.00    874.99      0.00      0.00      0.00   1,000.01

      """
    expect output("schedule c --by period --asset racks") == """
      Asset  Period      Status   Opening      Added    Charge  Rounding  Catch-up  Disposed  Remaining
      racks  2026-03-31  open        0.00  10,000.00  1,500.00      0.00      0.00      0.00   8,500.00
      racks  2026-06-30  open    8,500.00       0.00    875.00      0.00      0.00  2,125.00   5,500.00
      racks  2026-09-30  open    5,500.00       0.00    875.00      0.00      0.00      0.00   4,625.00
      racks  2026-12-31  open    4,625.00       0.00    437.50      0.00      0.00  2,312.50   1,875.00
      racks  2027-03-31  open    1,875.00       0.00    437.49      0.00      0.00      0.00   1,437.51
      racks  2027-06-30  open    1,437.51       0.00    437.50      0.00      0.00      0.00   1,000.01

      """
    expect output("compare c --asset van") == """
      Asset  Period  Status  Old charge  New charge  Difference  Old remaining  New remaining
      van    FY2024  closed    5,000.00    5,000.00        0.00      19,000.00      19,000.00
      van    FY2025  closed    5,000.00    5,000.00        0.00      14,000.00      14,000.00
      van    FY2026  open      5,000.00    4,000.00   -1,000.00       9,000.00      10,000.00
      van    FY2027  open      5,000.00    4,000.00   -1,000.00       4,000.00       6,000.00

      """
  })
}

test "a revision in a closed period is caught up, and a later one replaces it" with scenarios {
  with_adopted(bakery, () => {
    expect output("close c --through 2026-03-31 --accept") == """
      Asset    Period      Old class  Cost  Rounding  Catch-up  Disposed  Remaining  Cost removed  Proceeds
      laptops  2026-03-31             0.00     -0.01     59.99      0.00     -59.98          0.00      0.00
      oven     2026-03-31             0.00      0.02      0.00      0.00      -0.02          0.00      0.00
      Total                           0.00      0.01     59.99      0.00     -60.00          0.00      0.00
      Closed through 2026-03-31.

      """
    journal = "journal c --from 2026-01-01 --through 2026-12-31 --asset tills"
    expect output(journal, open: "2026-06-30") == """
      Period      Entry         Class   Account                    Debit  Credit
      2026-06-30  depreciation  Office  Accumulated depreciation    0.00  150.00
      2026-06-30  depreciation  Office  Depreciation              150.00    0.00
      Total                                                       150.00  150.00

      """

    events = bakery.events + "van,2027-01-01,revised_final_value,3000.00,,,\n"
    write_file("c/events.csv", events)
    expect output("schedule c --asset van") == """
      Asset  Period  Status         Opening      Added    Charge  Rounding  Catch-up  Disposed  Remaining
      van    FY2024  closed            0.00  24,000.00  5,000.00      0.00      0.00      0.00  19,000.00
      van    FY2025  closed       19,000.00       0.00  5,000.00      0.00      0.00      0.00  14,000.00
      van    FY2026  part closed  14,000.00       0.00  4,000.00      0.00      0.00      0.00  10,000.00
      van    FY2027  open         10,000.00       0.00  7,000.00      0.00      0.00      0.00   3,000.00

      """

    write_file("c/events.csv", events + "van,2027-06-01,revised_final_value,,,,\n")
    expect run_command("schedule c")
      == refused("events.csv: line 10: revised_final_value needs amount, and no other value")
  })
}

test "a final value above the value remaining stops every command" with scenarios {
  command = each(
    "schedule c --asset lathe",
    "compare c",
    "adjustments c",
    "close c --through 2020-12-31 --accept",
    "journal c --from 2020-01-01 --through 2020-12-31",
    "balances c --through 2020-12-31",
    workshop.adopt(),
  )
  with_client(workshop, () => {
    if command != workshop.adopt() { _ = output(workshop.adopt()) }
    saved = read_file("c/closed.json")
    write_file("c/events.csv", "{no_events}van,2020-06-01,revised_final_value,6000.01,,\n")
    expect run_command(command) == refused(
      "events.csv: line 2: the final value of van would be 6000.01, "
        + "which is above the 6000.00 remaining before that period's charge, "
        + "so enter at most 6000.00"
    )
    expect read_file("c/closed.json") == saved
  })
}

test "a final value that's raised to the value remaining adds no line" with scenarios {
  with_adopted(workshop, () => {
    write_file("c/events.csv", "{no_events}van,2020-06-01,revised_final_value,6000,,\n")
    first_year = "van FY2019 closed 0.00 10000.00 4000.00 0.00 0.00 0.00 6000.00"
    expect report("schedule c --asset van") == [first_year]
    _ = output("close c --through 2021-12-31 --accept")
    expect report("schedule c --asset van") == [first_year]
    expect report("adjustments c").is_empty()
  })
}

const van_sold = "{sales}van,2025-03-01,disposal,100%,8000\n"

test "a sale isn't closed without the proceeds that are under `Proceeds`" with scenarios {
  with_adopted(courier, () => {
    saved = read_file("c/closed.json")
    write_file("c/events.csv", van_sold.replace("proceeds", "Proceeds"))
    expect run_command("close c --through 2025-12-31") == refused(
      "events.csv: line 1: heading 5 should be proceeds, with no capitals or white space"
    )
    expect read_file("c/closed.json") == saved
  })
}

test "a client isn't adopted without the classes that are under `Class`" with scenarios {
  with_client(courier, () => {
    write_file("c/assets.csv", courier.assets.replace("class", "Class"))
    expect run_command(courier.adopt())
      == refused("assets.csv: line 1: heading 8 should be class, with no capitals or white space")
    expect read_file("c/closed.json") is none
  })
}

test "a heading may have plain spaces around it" with scenarios {
  padded = SampleClient { ..courier, assets: courier.assets.replace(",class", ", class ") }
  with_adopted(padded, () => {
    expect report("balances c --through 2024-12-31") == ["Vehicles 10000.00 3000.00 7000.00"]
  })
}

const journal_2025 = "journal c --from 2025-01-01 --through 2025-12-31"

test "a journal has a warning until its period is closed" with scenarios {
  with_adopted(courier, () => {
    write_file("c/events.csv", van_sold)
    stdout = """
      Period      Entry      Class     Account                       Debit     Credit
      2025-12-31  disposals  Vehicles  Cost                           0.00  10,000.00
      2025-12-31  disposals  Vehicles  Accumulated depreciation   3,000.00       0.00
      2025-12-31  disposals  Vehicles  Proceeds                   8,000.00       0.00
      2025-12-31  disposals  Vehicles  Gain or loss                   0.00   1,000.00
      Total                                                      11,000.00  11,000.00

      """
    expect run_command(journal_2025) == CommandResult { stdout, stderr: warning("2025-12-31") }

    _ = output("close c --through 2025-12-31")
    expect run_command(journal_2025) == CommandResult { stdout }
  })
}

// The van's quarters, from the one that it's adopted through. It has no entries after 2026.
const quarter_ends: List<Text> = [
  "2024-12-31", "2025-03-31", "2025-06-30", "2025-09-30", "2025-12-31", "2026-03-31", "2026-06-30",
  "2026-09-30", "2026-12-31", "2027-03-31", "2027-06-30",
]

type Quarter = Int where 1 <= it <= 10
type PastQuarter = Int where 0 <= it <= 8
type Nudge = Int where -1 <= it <= 1

// The last day of a quarter, or a day beside it.
data NearEnd { quarter: Quarter, days: Nudge }

fn NearEnd.text(self) -> Text {
  "{time.Date.read(quarter_ends[@quarter])?.plus_days(@days) else panic("that's a date")}"
}

test "a journal names its first open period, and one with no warning never changes" (
  closed: PastQuarter,
  a: NearEnd,
  b: NearEnd,
  as_csv: Bool,
  is_for_one_asset: Bool,
) with scenarios {
  (from, through) = (min(a.text(), b.text()), max(a.text(), b.text()))
  journal = "journal c --from {from} --through {through}"
    + (if as_csv { " --csv" } else { "" })
    + (if is_for_one_asset { " --asset van" } else { "" })
  first_open = quarter_ends[closed + 1..].first_where(last_day => from <= last_day <= through)
  with_client(courier, () => {
    _ = output(courier.adopt().replace("yearly", "quarterly"))
    _ = output("close c --through {quarter_ends[closed]}")
    shown = run_command(journal)
    expect (shown.exit_code, shown.stderr) == (0, warning(first_open))

    write_file("c/assets.csv", courier.assets.replace("10000,4000,48", "12000,1000,60"))
    _ = output("close c --through 2026-12-31 --accept")
    if shown.stderr.is_empty() { expect run_command(journal) == shown }
  })
}

// These were adopted before there was a journal, and 2025 has been closed since.
const van_books_from_before_journals =
  `{"sha256":"f0cd03fd403449bef8f0976354c0702d87ef1de77316e15cbb8bc68ef131230a",`
    + `"books":{"calendar":{"pattern":"yearly","end_month":12,"end_day":31,"week_end":6},`
    + `"closed_through":2025,"ledger_start":{"balances":2025,"journal":2026},`
    + `"histories":{"van":{"closed":[{"period":2023,"balance":{"cost":10000.00,"charged":1500.00,`
    + `"disposed":0.00,"remaining":8500.00,"final_value":4000.00},"rounding":0.00,`
    + `"catch_up":0.00},{"period":2024,"balance":{"cost":10000.00,"charged":3000.00,`
    + `"disposed":0.00,"remaining":7000.00,"final_value":4000.00},"rounding":0.00,`
    + `"catch_up":0.00},{"period":2025,"balance":{"cost":10000.00,"charged":4500.00,`
    + `"disposed":0.00,"remaining":5500.00,"final_value":4000.00},"rounding":0.00,`
    + `"catch_up":0.00}],"unbooked_rounding":0.00,"old_asset":{"first_period":2023,`
    + `"cost":10000.00,"final_value":4000.00,"life_months":48},"marks":[{"period":2025,`
    + `"holding":{"class":"Vehicles","cost_removed":0.00,"proceeds":0.00}}],"adjustments":[]}}}}`

fn no_journal_through(last_day: Str) -> CommandResult {
  refused(
    "this client's journals start after {last_day}, "
      + "so whatever your ledger lacks up to then has to be posted by hand"
  )
}

test "a period that was closed with no journal isn't called posted" with scenarios {
  with_client(courier, () => {
    write_file("c/closed.json", van_books_from_before_journals)
    expect run_command(journal_2025) == no_journal_through("2025-12-31")
  })
}

type Year = Int where 2017 <= it <= 2022

test "a period has a journal, or `adopt` closed it, or I'm told to post it by hand" (
  is_from_before_journals: Bool,
  closes: [Year; 2],
  a: Year,
  b: Year,
) with scenarios {
  (from, through) = (min(a, b), max(a, b))
  journal = "journal c --from {from}-01-01 --through {through}-12-31"
  with_client(workshop, () => {
    if is_from_before_journals {
      write_file("c/closed.json", books_with_checksum)
    } else {
      _ = output(workshop.adopt().replace("2019", "2018"))
    }

    var first_close: Year? = none
    for year in closes {
      _ = output("close c --through {year}-12-31 --accept")
      if first_close is none and year > 2018 { first_close = year }

      result = run_command(journal)
      if not is_from_before_journals and from <= 2018 {
        expect result == already_posted("2018-12-31")
      } else if is_from_before_journals and first_close is none {
        expect result == refused(close_first)
      } else if is_from_before_journals and first_close is some(last) and from <= last {
        expect result == no_journal_through("{last}-12-31")
      } else {
        expect result.exit_code == 0
      }
    }
  })
}

test "the amount in a refusal stops the charges, even if a disposal follows" with scenarios {
  (entered, later_events, problem, highest, too_high, line) = each(
    (
      "9000",
      "van,2025-06-01,disposal,,,50%",
      "4500.00, which is above the 3500.00",
      "7000.00",
      "7000.01",
      "7000.00 0.00 0.00 0.00 0.00 3500.00 3500.00",
    ),
    (
      "9500",
      "van,2025-06-01,disposal,,,75%\nvan,2025-09-01,improvement,500,,",
      "2375.00, which is above the 2250.00",
      "9000.01",
      "9000.02",
      "7000.00 500.00 0.00 0.00 0.00 5250.00 2250.00",
    ),
  )
  events = "{no_events}van,2025-03-01,revised_final_value,AMOUNT,,\n{later_events}\n"
  with_adopted(courier, () => {
    write_file("c/events.csv", events.replace("AMOUNT", entered))
    expect run_command("schedule c") == refused(
      "events.csv: line 2: the final value of van would be {problem} remaining "
        + "before that period's charge, so enter at most {highest}"
    )

    write_file("c/events.csv", events.replace("AMOUNT", too_high))
    expect run_command("schedule c").stderr.ends_with("at most {highest}\n")

    write_file("c/events.csv", events.replace("AMOUNT", highest))
    expect report("schedule c")[2..] == ["van FY2025 open {line}"]
  })
}

test "a 4-4-5 year that ends around New Year is named for most of its days" with scenarios {
  with_client(courier, () => {
    write_file("c/assets.csv", courier.assets + "oven,2021-01-03,2400,0,24,equal,,Plant\n")
    expect output("adopt c --periods 4-4-5 --year-end 01-03 --through 2024-12-28")
      == "Closed through 2024-12-28 with the old module's figures.\n"
    expect output("schedule c") == """
      Asset  Period  Status   Opening      Added    Charge  Rounding  Catch-up  Disposed  Remaining
      van    FY2023  closed      0.00  10,000.00  1,500.00      0.00      0.00      0.00   8,500.00
      van    FY2024  closed  8,500.00       0.00  1,500.00      0.00      0.00      0.00   7,000.00
      van    FY2025  open    7,000.00       0.00  1,500.00      0.00      0.00      0.00   5,500.00
      van    FY2026  open    5,500.00       0.00  1,500.00      0.00      0.00      0.00   4,000.00
      oven   FY2021  closed      0.00   2,400.00  1,200.00      0.00      0.00      0.00   1,200.00
      oven   FY2022  closed  1,200.00       0.00  1,200.00      0.00      0.00      0.00       0.00

      """
    expect report("compare c --asset oven") == [
      "oven FY2021 closed 1200.00 1200.00 0.00 1200.00 1200.00",
      "oven FY2022 closed 1200.00 1200.00 0.00 0.00 0.00",
    ]
  })
}

// The simulated clock starts on 2027-03-01, just after 09:00 UTC.
test "a period can be closed on its last day, and not the day before" with scenarios {
  with_client(workshop, () => {
    expect run_command("adopt c --periods yearly --year-end 03-02 --through 2026-03-02").exit_code
      == 0
    close = "close c --through 2027-03-02 --accept"
    wait(14h)
    expect run_command(close) == refused("2027-03-02 is in the future, so it can't be closed yet")
    wait(1h)
    expect run_command(close).exit_code == 0
  })
}

test "a close whose output is lost exits with 3, and stands" with scenarios {
  with_adopted(workshop, () => {
    process = start_command("close c --through 2020-12-31 --accept", has_piped_output: true)
    process.close_output()
    expect process.wait_for_exit(10s) == 3
    expect report("schedule c --asset lathe")[2].starts_with("lathe FY2020 closed ")
  })
}

const reads: List<Text> = ["schedule c"]

test "whatever fails, the books are adopted in full or not at all" with scenarios {
  with_client(workshop, () => check_all_or_nothing(workshop.adopt(), reads: reads))
}

test "whatever fails, a close happens in full or not at all" with scenarios {
  with_adopted(
    workshop,
    () => check_all_or_nothing("close c --through 2020-12-31 --accept", reads: reads),
  )
}

test "of two adoptions at once, one stands" with scenarios {
  with_client(
    workshop,
    () => check_concurrent(
      workshop.adopt(),
      workshop.adopt().replace("2019", "2018"),
      reads: reads,
    ),
  )
}

test "two commands at once act as if one ran after the other" with scenarios {
  commands = ["close c --through 2020-12-31 --accept", "close c --through 2021-12-31", "schedule c"]
  with_adopted(
    workshop,
    () => check_concurrent(commands[each(0..3)], commands[each(0..2)], reads: reads),
  )
}
