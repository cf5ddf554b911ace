// Mistakes and headings in the files that are read, and what a spreadsheet makes of `--csv`.
import server/scenarios { read_file, run_command, write_file }
import ../checksum
import ../main { output, refused, report, with_adopted, with_client }
import ./clients { SampleClient, classed, courier, no_events, pottery, van_sold, workshop }

test "a mistake in the client's files is reported, and no figures are printed" with scenarios {
  with_adopted(workshop, () => {
    expect run_command("schedule c --asset car") == refused("car isn't in assets.csv")

    write_file("c/assets.csv", workshop.assets.replace("lathe", "lath"))
    expect run_command("schedule c")
      == refused("lathe has closed figures, so it has to stay in assets.csv")

    write_file("c/events.csv", "{no_events}car,2020-01-01,improvement,1,,\n")
    expect run_command("schedule c") == refused("events.csv: line 2: car isn't in assets.csv")

    saved = read_file("c/closed.json") else panic("it was adopted")
    (good, bad) = each(("33.33", "33.34"), (`through":2019`, `through":120000`))
    edited = (checksum.unwrap(saved) else panic("it was just saved")).replace(good, bad)
    write_file("c/closed.json", each(edited, checksum.wrap(edited), saved.bytes.replace(good, bad)))
    expect run_command("schedule c").stderr.starts_with("handover: closed.json is damaged: ")
  })
}

test "an event with no headings above it isn't passed over" with scenarios {
  with_adopted(workshop, () => {
    write_file("c/events.csv", "van,2020-06-01,improvement,2400.00,,\n")
    expect run_command("close c --through 2020-12-31 --accept")
      == refused("events.csv: line 1: the headings have to include asset, date, event")
  })
}

test "a client isn't adopted from an assets.csv that has no headings" with scenarios {
  with_client(workshop, () => {
    write_file("c/assets.csv", each("lathe,2018-05-01,100.00,0.00,36,equal,\n", ""))
    expect run_command(workshop.adopt()) == refused(
      "assets.csv: line 1: the headings have to include "
        + "asset, in_service, cost, final_value, life_months, method"
    )
    expect read_file("c/closed.json") is none
  })
}

test "a sale isn't closed without the proceeds that are under `Proceeds`" with scenarios {
  with_adopted(courier, () => {
    saved = read_file("c/closed.json")
    write_file("c/events.csv", van_sold.replace("proceeds", "Proceeds"))
    expect run_command("close c --through 2025-12-31") == refused(
      "events.csv: line 1: heading 5 should be proceeds, with no capitals or white space"
    )
    expect read_file("c/closed.json") == saved
  })
}

test "a client isn't adopted without the classes that are under `Class`" with scenarios {
  with_client(courier, () => {
    write_file("c/assets.csv", courier.assets.replace("class", "Class"))
    expect run_command(courier.adopt())
      == refused("assets.csv: line 1: heading 8 should be class, with no capitals or white space")
    expect read_file("c/closed.json") is none
  })
}

test "a heading may have plain spaces around it" with scenarios {
  padded = SampleClient { ..courier, assets: courier.assets.replace(",class", ", class ") }
  with_adopted(padded, () => {
    expect report("balances c --through 2024-12-31") == ["Vehicles 10000.00 3000.00 7000.00"]
  })
}

test "an id can't run as a formula in a spreadsheet" with scenarios {
  with_client(workshop, () => {
    write_file("c/assets.csv", workshop.assets.replace("lathe", "=1+1"))
    expect run_command(workshop.adopt()).exit_code == 0
    expect report("schedule c")[0].starts_with("'=1+1 ")
  })
}

test "a spreadsheet can't run a class as a formula, or change it as a number" with scenarios {
  class = each("=1+1", "0100")
  with_client(workshop, () => {
    write_file("c/assets.csv", classed(class, ""))
    _ = output(workshop.adopt())
    write_file("c/assets.csv", workshop.assets)
    expect report("balances c --through 2019-12-31")[0] == "'{class} 100.00 66.66 33.34"
    expect report("adjustments c")[0].starts_with("lathe 2020-12-31 '{class} ")
    expect report("journal c --from 2020-01-01 --through 2020-12-31", open: "2020-12-31")[0]
      == "2020-12-31 transfer '{class} Cost 0.00 100.00"
  })
}

test "a CSV line with an apostrophe before its class has every cell in quotes" with scenarios {
  journal = "journal c --from 2025-04-06 --through 2025-05-05 --csv"
  with_adopted(pottery, () => {
    expect output(journal, open: "2025-05-05") == """
      Period,Entry,Class,Account,Debit,Credit
      "2025-05-05","adjustment","'0150","Accumulated depreciation","0.05","0.00"
      "2025-05-05","adjustment","'0150","Depreciation","0.00","0.05"
      2025-05-05,adjustment,Plant,Cost,900.00,0.00
      2025-05-05,adjustment,Plant,Accumulated depreciation,0.00,135.00
      2025-05-05,adjustment,Plant,Depreciation,135.00,0.00
      2025-05-05,adjustment,Plant,Purchases,0.00,900.00
      "2025-05-05","disposals","'0150","Cost","0.00","2500.00"
      "2025-05-05","disposals","'0150","Accumulated depreciation","642.86","0.00"
      "2025-05-05","disposals","'0150","Proceeds","2000.00","0.00"
      "2025-05-05","disposals","'0150","Gain or loss","0.00","142.86"
      "2025-05-05","depreciation","'0150","Accumulated depreciation","0.00","160.71"
      "2025-05-05","depreciation","'0150","Depreciation","160.71","0.00"
      2025-05-05,depreciation,Plant,Accumulated depreciation,0.00,295.00
      2025-05-05,depreciation,Plant,Depreciation,295.00,0.00

      """
  })
}

test "CSV that isn't all ASCII begins with a byte-order mark" with scenarios {
  with_client(workshop, () => {
    write_file("c/assets.csv", workshop.assets.replace("lathe", "fräse"))
    expect run_command(workshop.adopt()).exit_code == 0
    expect run_command("schedule c --csv").stdout.starts_with("\u{feff}Asset,")
  })
}
