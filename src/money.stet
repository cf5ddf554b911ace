pub type Money = Decimal(2)

// Fifteen digits, which is all that a spreadsheet keeps.
pub const max_amount: Money = 9_999_999_999_999.99

pub type Amount = Money where 0 <= it <= max_amount

// One amount less another.
pub type Difference = Money where -max_amount <= it <= max_amount

// One difference less another.
pub type CatchUp = Money where -max_amount * 2 <= it <= max_amount * 2

pub type Percent = Decimal(4)

// A yearly rate of 1,200% takes the whole value in one month.
pub type Rate = Percent where 0 < it <= 1200
