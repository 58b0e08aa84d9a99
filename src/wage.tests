import ./money { Money, TooLarge }
import ./samples { week }

fn earnings_of(regular: Amount, overtime: [Overtime]) -> Earnings {
  Wage { ..week(5, regular), overtime }.earnings()
}

test "the premium is a third of time and a half, and half of double time" {
  overtime = [Overtime { pay: 300, multiplier: 1.5 }, Overtime { pay: 80, multiplier: 2 }]
  expect earnings_of(800, overtime) == Earnings { gross: 1180, overtime_premium: 140 }
}

expect Overtime { pay: 300 }.premium() == 0
expect Overtime { pay: 300, multiplier: 1 }.premium() == 0
expect Overtime { pay: 0.05, multiplier: 1.5 }.premium() == 0.01
expect earnings_of(Money.units(Int.max_value()), [Overtime { pay: 1 }]) fails TooLarge {}
