// Exact amounts of money. Every policy and its records are in one currency, which isn't named.

pub type Money = Decimal(2)
pub type Amount = Money where it >= 0, "can't be negative"
pub type Percent = Decimal(2) where 0 <= it <= 100

// A total or a premium is beyond what Money can hold, which is about 92 quadrillion.
pub data TooLarge {}

TooLarge is Shown {
  fn text(self) -> Text { "the amounts are too large to add up" }
}

// Adds amounts that came from outside, and so may be of any size.
pub fn add(a: Amount, b: Amount) -> Amount fails TooLarge {
  claim if succeeds { result.units == a.units + b.units }

  Money(a).checked_add(b) else fail TooLarge {}
}

// Returns `part` out of `whole` of the amount.
pub fn share(amount: Amount, part: Int, whole: Int, rounding: Round) -> Amount {
  require 0 <= part <= whole, whole >= 1
  claim result <= amount
  claim if rounding is :down { result.units == amount.units * part / whole }
  claim if rounding is :up { result.units == (amount.units * part + whole - 1) / whole }

  Money.units(amount.units.mul_div(part, whole, rounding) else never)
}

// That percentage of `cents`, to the nearest cent, with a half going up.
pub spec fn nearest_percent(cents: Int, percent: Percent) -> Int {
  (cents * percent.units + 50_00) / 100_00
}

// Returns a percentage of the amount, to the nearest cent.
pub fn percent_of(amount: Amount, percent: Percent) -> Amount {
  claim result.units == nearest_percent(amount.units, percent)

  share(amount, percent.units, 100_00, :half_up)
}

expect percent_of(0.10, 5) == 0.01
expect percent_of(0.09, 5) == 0
expect share(100, 2, 3, :down) == 66.66
expect add(Money.units(Int.max_value()), 0.01) fails TooLarge {}
