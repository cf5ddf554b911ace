test "a charge and a disposal each move value out of what remains" {
  var balance = Balance.bought(1000, 100)
  balance.charge(300)
  balance.dispose(Share { part: 1, whole: 3 })
  expect balance
    == Balance { cost: 1000, charged: 300, disposed: 233.33, remaining: 466.67, final_value: 66.67 }

  balance.dispose(everything)
  expect balance == Balance { cost: 1000, charged: 300, disposed: 700 }
}
