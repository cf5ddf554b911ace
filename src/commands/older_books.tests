// Books that were saved before there was a `journal`, and the close that upgrades them.
import server/scenarios { CommandResult, read_file, run_command, write_file }
import ../checksum
import ../main { already_posted, output, refused, report, with_client }
import ./clients { classed, courier, no_events, sales, workshop }

// The workshop through 2018, from the first version, which had neither checksums nor `journal`.
const books_before_checksums =
  `{"calendar":{"pattern":"yearly","end_month":12,"end_day":31,"week_end":6},`
    + `"closed_through":2018,"histories":{"lathe":{"closed":[{"period":2018,"balance":`
    + `{"cost":100.00,"charged":33.33,"disposed":0.00,"remaining":66.67,"final_value":0.00},`
    + `"rounding":0.00,"catch_up":0.00}],"unbooked_rounding":0.00,"old_asset":`
    + `{"first_period":2018,"cost":100.00,"final_value":0.00,"life_months":36}}}}`

// The same books, from a version that had checksums but no `journal` yet.
const books_before_journal =
  `{"sha256":"3679a02745535dea841b2c0e9f3c6e3c473fca7a2ef2dbc2686dbaae118622bd","books":`
    + books_before_checksums
    + "}"

// The courier's books from before `journal`, once the close of 2025 has upgraded them.
const upgraded_books =
  `{"sha256":"f0cd03fd403449bef8f0976354c0702d87ef1de77316e15cbb8bc68ef131230a",`
    + `"books":{"calendar":{"pattern":"yearly","end_month":12,"end_day":31,"week_end":6},`
    + `"closed_through":2025,"ledger_start":{"balances":2025,"journal":2026},`
    + `"histories":{"van":{"closed":[{"period":2023,"balance":{"cost":10000.00,"charged":1500.00,`
    + `"disposed":0.00,"remaining":8500.00,"final_value":4000.00},"rounding":0.00,`
    + `"catch_up":0.00},{"period":2024,"balance":{"cost":10000.00,"charged":3000.00,`
    + `"disposed":0.00,"remaining":7000.00,"final_value":4000.00},"rounding":0.00,`
    + `"catch_up":0.00},{"period":2025,"balance":{"cost":10000.00,"charged":4500.00,`
    + `"disposed":0.00,"remaining":5500.00,"final_value":4000.00},"rounding":0.00,`
    + `"catch_up":0.00}],"unbooked_rounding":0.00,"old_asset":{"first_period":2023,`
    + `"cost":10000.00,"final_value":4000.00,"life_months":48},"marks":[{"period":2025,`
    + `"holding":{"class":"Vehicles","cost_removed":0.00,"proceeds":0.00}}],"adjustments":[]}}}}`

// The courier through 2024, with some worn-out tills as well, from before `journal`.
const books_with_tills_before_journal =
  `{"sha256":"ef8b26d625cb5fdf98a5fae32f744e5acb3640596033e01b7171d0db1bed13af",`
    + `"books":{"calendar":{"pattern":"yearly","end_month":12,"end_day":31,"week_end":6},`
    + `"closed_through":2024,"histories":{"van":{"closed":[{"period":2023,`
    + `"balance":{"cost":10000.00,"charged":1500.00,"disposed":0.00,"remaining":8500.00,`
    + `"final_value":4000.00},"rounding":0.00,"catch_up":0.00},{"period":2024,`
    + `"balance":{"cost":10000.00,"charged":3000.00,"disposed":0.00,"remaining":7000.00,`
    + `"final_value":4000.00},"rounding":0.00,"catch_up":0.00}],"unbooked_rounding":0.00,`
    + `"old_asset":{"first_period":2023,"cost":10000.00,"final_value":4000.00,"life_months":48}},`
    + `"tills":{"closed":[{"period":2022,"balance":{"cost":1200.00,"charged":600.00,`
    + `"disposed":0.00,"remaining":600.00,"final_value":0.00},"rounding":0.00,"catch_up":0.00},`
    + `{"period":2023,"balance":{"cost":1200.00,"charged":1200.00,"disposed":0.00,`
    + `"remaining":0.00,"final_value":0.00},"rounding":0.00,"catch_up":0.00}],`
    + `"unbooked_rounding":0.00,"old_asset":{"first_period":2022,"cost":1200.00,`
    + `"final_value":0.00,"life_months":24}}}}}`

const close_first = "an earlier version closed these books, so close another period first, "
  + "but the periods that you close then will have no journal, and have to be posted by hand"

fn no_journal_through(last_day: Str) -> CommandResult {
  refused(
    "this client's journals start after {last_day}, "
      + "so whatever your ledger lacks up to then has to be posted by hand"
  )
}

test "closed.json is read with or without a checksum, and a close gives it one" with scenarios {
  with_client(workshop, () => {
    write_file(
      "c/closed.json",
      each(books_before_checksums.bytes, books_before_journal.bytes) + each("", "\r\n"),
    )
    first_year = "lathe FY2018 closed 0.00 100.00 33.33 0.00 0.00 0.00 66.67"
    expect report("schedule c")[0] == first_year
    expect run_command("close c --through 2019-12-31 --accept").exit_code == 0
    expect report("schedule c")[0] == first_year
    expect read_file("c/closed.json") is some(saved) and checksum.is_wrapped(saved)
  })
}

test "books from before `journal` take classes and proceeds with no adjustment" with scenarios {
  with_client(workshop, () => {
    write_file("c/closed.json", books_before_journal)
    write_file("c/assets.csv", classed("Plant", ""))
    write_file("c/events.csv", "{sales}lathe,2018-06-01,disposal,1 of 99999,5\n")
    expect run_command("close c --through 2019-12-31")
      == CommandResult { stdout: "No adjustments are needed.\nClosed through 2019-12-31.\n" }
    expect report("adjustments c").is_empty()

    write_file("c/assets.csv", workshop.assets)
    write_file("c/events.csv", no_events)
    expect report("adjustments c") == ["lathe 2020-12-31 Plant 0.00 0.00 0.00 0.00 0.00 0.00 -5.00"]
  })
}

test "books from before `journal` have balances from the end of their next close" with scenarios {
  with_client(workshop, () => {
    write_file("c/closed.json", books_before_journal)
    _ = output("close c --through 2018-12-31")
    expect run_command("balances c --through 2020-12-31") == refused(close_first)

    _ = output("close c --through 2020-12-31")
    if each(false, true) { _ = output("close c --through 2021-12-31") }
    expect run_command("balances c --through 2019-12-31")
      == refused("this client's balances start at 2020-12-31")
    expect report("balances c --through 2020-12-31") == ["General 10100.00 6500.00 3600.00"]
  })
}

test "the close that upgrades books takes in a sale from their closed periods" with scenarios {
  with_client(courier, () => {
    write_file("c/closed.json", books_with_tills_before_journal)
    write_file("c/assets.csv", courier.assets + "tills,2022-03-01,1200.00,0.00,24,equal,,Office\n")
    write_file("c/events.csv", "{sales}tills,2024-06-01,disposal,1 of 4,50.00\n")
    expect run_command("balances c --through 2024-12-31") == refused(close_first)
    expect output("close c --through 2025-12-31")
      == "No adjustments are needed.\nClosed through 2025-12-31.\n"
    expect output("balances c --through 2025-12-31") == """
      Class          Cost  Accumulated depreciation  Remaining
      Office       900.00                    900.00       0.00
      Vehicles  10,000.00                  4,500.00   5,500.00
      Total     10,900.00                  5,400.00   5,500.00

      """

    // The checksum stands for every byte that was saved.
    expect read_file("c/closed.json") is some(saved)
      and saved.contains("256bb3d01c3f2e18fada7493441ce9022979b4cdb413b5bdc6a6178625efad99")
  })
}

test "books from before `journal` have journals after their next close" with scenarios {
  with_client(workshop, () => {
    write_file("c/closed.json", books_before_journal)
    journal = "journal c --through 2021-12-31 --from"
    expect run_command("{journal} 2021-01-01") == refused(close_first)

    write_file("c/assets.csv", classed("Plant", "Vehicles"))
    write_file("c/events.csv", "{sales}lathe,2018-06-01,disposal,50%,5\n")
    _ = output("close c --through 2020-12-31 --accept")
    expect run_command("{journal} 2020-12-31") == no_journal_through("2020-12-31")
    expect report("{journal} 2021-01-01", open: "2021-12-31") == [
      "2021-12-31 depreciation Vehicles Accumulated depreciation 0.00 1440.00",
      "2021-12-31 depreciation Vehicles Depreciation 1440.00 0.00",
    ]
  })
}

test "a period that was closed with no journal isn't called posted" with scenarios {
  with_client(courier, () => {
    write_file("c/closed.json", upgraded_books)
    expect run_command("journal c --from 2025-01-01 --through 2025-12-31")
      == no_journal_through("2025-12-31")
  })
}

type Year = Int where 2017 <= it <= 2022

test "a period has a journal, or `adopt` closed it, or I'm told to post it by hand" (
  is_before_journal: Bool,
  closes: [Year; 2],
  a: Year,
  b: Year,
) with scenarios {
  (from, through) = (min(a, b), max(a, b))
  journal = "journal c --from {from}-01-01 --through {through}-12-31"
  with_client(workshop, () => {
    if is_before_journal {
      write_file("c/closed.json", books_before_journal)
    } else {
      _ = output(workshop.adopt().replace("2019", "2018"))
    }

    var first_close: Year? = none
    for year in closes {
      _ = output("close c --through {year}-12-31 --accept")
      if first_close is none and year > 2018 { first_close = year }

      result = run_command(journal)
      if not is_before_journal and from <= 2018 {
        expect result == already_posted("2018-12-31")
      } else if is_before_journal and first_close is none {
        expect result == refused(close_first)
      } else if is_before_journal and first_close is some(last) and from <= last {
        expect result == no_journal_through("{last}-12-31")
      } else {
        expect result.exit_code == 0
      }
    }
  })
}
