fn Entry.lines(self) -> List<Text> {
  @postings().map(line => "{line.to.class} {line.to.account} {line.debit} {line.credit}")
}

test "postings are netted, and go by class and then by account" {
  var entry = Entry()
  entry.post("plant", 5, debit: :proceeds, credit: :gain_or_loss)
  entry.post("plant", 7, debit: :gain_or_loss, credit: :cost)
  entry.transfer(:cost, 3, debit: "Vehicles", credit: "plant")
  expect entry.lines() == [
    "Vehicles cost 3.00 0.00",
    "plant cost 0.00 10.00",
    "plant proceeds 5.00 0.00",
    "plant gain_or_loss 2.00 0.00",
  ]
}

test "an account that nets to zero has no posting" {
  var entry = Entry()
  entry.transfer(:cost, 3, debit: "Office", credit: "Plant")
  entry.transfer(:cost, 3, debit: "Plant", credit: "Office")
  expect entry.postings().is_empty()
}
