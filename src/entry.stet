// A journal entry. Only this module can change one, and it always debits and credits together.
import ./money { Money }

// The accounts are in the order of an entry's lines.
pub table Account | title: Str {
  cost            | "Cost"
  accumulated     | "Accumulated depreciation"
  depreciation    | "Depreciation"
  purchases       | "Purchases"
  proceeds        | "Proceeds"
  gain_or_loss    | "Gain or loss"
}

pub data ClassAccount { class: Text, account: Account }

// A credit is kept as a negative debit, so each account is netted as it's posted.
pub type Entry { debits: Map<ClassAccount, Money> }
  // The debits equal the credits.
  claim @debits.entry_list().sum(net => net.value.units) == 0

pub data Posting { to: ClassAccount, debit: Money, credit: Money }

pub fn Entry.new() -> Entry { Entry { debits: Map() } }

// An account's debits less its credits, in cents.
pub spec fn Entry.net(self, to: ClassAccount) -> Int { @debits.get(to)?.units else 0 }

pub spec fn ClassAccount.share(self, class: Str, account: Account, cents: Int) -> Int {
  if @class == class and @account == account { cents } else { 0 }
}

pub fn Entry.post(edit self, class: Str, amount: Money, debit: Account, credit: Account) {
  claim every to: ClassAccount {
    @net(to)
      == (old self).net(to)
        + to.share(class, debit, amount.units)
        - to.share(class, credit, amount.units)
  }

  if amount == 0 { return }

  @move(amount, ClassAccount { class, account: debit }, ClassAccount { class, account: credit })
}

// Debits an account of one class, and credits the same account of another.
pub fn Entry.transfer(edit self, account: Account, amount: Money, debit: Str, credit: Str) {
  claim every to: ClassAccount {
    @net(to)
      == (old self).net(to)
        + to.share(debit, account, amount.units)
        - to.share(credit, account, amount.units)
  }

  @move(amount, ClassAccount { class: debit, account }, ClassAccount { class: credit, account })
}

fn Entry.move(edit self, amount: Money, debit: ClassAccount, credit: ClassAccount) {
  @debits.get_or_insert(debit, 0) += amount
  @debits.get_or_insert(credit, 0) -= amount
}

// One posting for each class and account that doesn't net to zero.
pub fn Entry.postings(self) -> List<Posting> {
  claim result.sum(posting => posting.debit.units - posting.credit.units) == 0
  claim every posting in result {
    posting.debit.units - posting.credit.units == @net(posting.to)
      and posting.debit != posting.credit
      and min(posting.debit, posting.credit) == 0
  }

  claim every to: ClassAccount {
    @net(to) == 0 or any posting in result { posting.to == to }
  }

  @debits.entry_list()
    .filter(net => net.value != 0)
    .map(net => Posting { to: net.key, debit: max(net.value, 0), credit: max(-net.value, 0) })
    .sorted_by(posting => (posting.to.class[..], Int(posting.to.account)))
}
