// The command `balances`.
import server/scenarios { run_command, write_file }
import ../main { output, refused, report, with_adopted }
import ./clients { classed, correct_shop, shop, workshop }

test "balances are as they were closed, and then as they're corrected" with scenarios {
  with_adopted(shop, () => {
    adopted = output("balances c --through 2025-12-31")
    expect adopted == """
      Class          Cost  Accumulated depreciation  Remaining
      General    1,200.01                  1,200.01       0.00
      Office     5,000.00                  1,566.68   3,433.32
      Vehicles  24,000.00                 12,000.00  12,000.00
      Total     30,200.01                 14,766.69  15,433.32

      """
    shown = output("balances c --through 2026-03-31")
    _ = output("close c --through 2026-03-31 --accept")
    correct_shop()
    expect output("balances c --through 2025-12-31") == adopted
    expect output("balances c --through 2026-03-31") == shown
    expect output("balances c --through 2026-06-30") == """
      Class         Cost  Accumulated depreciation  Remaining
      General     600.01                    600.01       0.00
      Office    3,333.33                  1,566.66   1,766.67
      Plant    13,900.00                  1,300.00  12,600.00
      Total    17,833.34                  3,466.67  14,366.67

      """
  })
}

test "balances need the end of a period, however early or late" with scenarios {
  with_adopted(workshop, () => {
    expect run_command("balances c --through 2019-12-30")
      == refused("2019-12-30 doesn't end a period: it's in 2019-01-01 to 2019-12-31")
    expect report("balances c --through 9999-12-31") == ["General 10100.00 9100.00 1000.00"]
    expect report("balances c --through 1000-12-31").is_empty()
    expect output("balances c --through 1000-12-31") == """
      Class  Cost  Accumulated depreciation  Remaining
      Total  0.00                      0.00       0.00

      """
  })
}

test "classes match exactly, and sort by character code" with scenarios {
  (first, second) = each(("Plant", "plant"), ("Z", "a"), ("10", "9"), ("z", "É"))
  with_adopted(workshop, () => {
    write_file("c/assets.csv", classed(second, first))
    expect report("balances c --through 2020-12-31")
      == ["{first} 10000.00 6400.00 3600.00", "{second} 100.00 100.00 0.00"]
  })
}
