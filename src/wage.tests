import ./money { Money, TooLarge }
import ./samples { days }

fn week(regular: Amount, overtime: [Overtime]) -> Wage {
  Wage { period: days(5, 11), regular, overtime }
}

test "the premium is a third of time and a half, and half of double time" {
  wage = week(800, [Overtime { pay: 300, multiplier: 1.5 }, Overtime { pay: 80, multiplier: 2 }])
  expect wage.earnings() == Earnings { gross: 1180, overtime_premium: 140 }
}

expect Overtime { pay: 300 }.premium() == 0
expect Overtime { pay: 300, multiplier: 1 }.premium() == 0
expect Overtime { pay: 0.05, multiplier: 1.5 }.premium() == 0.01
expect week(Money.units(Int.max_value()), [Overtime { pay: 1 }]).earnings() fails TooLarge {}
