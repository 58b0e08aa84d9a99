import ./employee { Employee }
import ./outcomes { audit_of }
import ./policy { Policy }
import ./report
import ./samples {
  ana, bonus, climber, days, expenses, inspector, leave, plain_policy, week, with_other_pay, worked,
}
import ./wage { Overtime, Wage }

fn ledger_of(employee: Employee, other_pay: [OtherPay], policy: Policy) -> List<Line> {
  audit_of(policy, [with_other_pay(employee, other_pay)]).ledger
}

// Says where each part of the payment went.
fn placed(employee: Employee, payment: OtherPay, policy: Policy = plain_policy()) -> Text {
  line = ledger_of(employee, [payment], policy)[employee.wages.size]
  line.parts
    .map(part => match part.placement {
      :charged(charge) => "{part.amount} {charge.class} {charge.basis.name}"
      :excluded(reason) => "{part.amount} {reason.name}"
    })
    .join(", ")
}

test "a bonus follows each pay period that has one of its days, and each counts whole" {
  expect placed(climber(), bonus(1, 7, 300)) == "300.00 rope as_wages"
  expect placed(climber(), bonus(14, 31, 300)) == "300.00 office as_wages"
  expect placed(climber(), bonus(7, each(8, 365), 300))
    == "150.00 office as_wages, 150.00 rope as_wages"
}

test "leave follows all of the pay periods, wherever its days are" {
  first = each(1, 8, 200)
  expect placed(climber(), leave(first, first + 4, 300))
    == "150.00 office as_wages, 150.00 rope as_wages"
}

test "it's the wages' charge that's followed, and not their hours or their pay outside the policy" {
  employee = inspector(
    [week(-5, 700, hours: 8), week(8, 300, hours: 8), week(400, hours: 8)],
    [worked(8, "office", 8)],
  )
  expect placed(employee, leave(20, 24, 1000)) == "750.00 office as_wages, 250.00 rope as_wages"
}

test "the overtime premium counts in the wages that are followed, whether or not it's excluded" {
  var employee = climber()
  employee.wages[0].overtime.push(Overtime {
    pay: 3200,
    multiplier: each(none, some(1.5), some(2)),
  })

  policy = Policy { ..plain_policy(), excludes_overtime_premium: each(true, false) }
  expect placed(employee, bonus(1, 365, 1000), policy)
    == "250.00 office as_wages, 750.00 rope as_wages"
}

test "with no charged wages to follow, it all goes to the highest class" {
  expect placed(climber(), bonus(15, 365, 100)) == "100.00 rope no_wages"

  // These have no wages, no pay, or only hours that were worked before the policy.
  wages = each(List<Wage>(), [week(-2, 0, hours: 8)], [week(-2, hours: 8)])
  payment = each(bonus(1, 4, 100), leave(1, 4, 100))
  expect placed(inspector(wages, [worked(0, "office", 8)]), payment) == "100.00 rope no_wages"
}

test "an employee with one class needs no wages to follow" {
  employee = ana([week(1, hours: 8)], classes: ["office"])
  expect placed(employee, bonus(each(1, 8), 31, 100)) == "100.00 office only_class"
}

test "the share inside the policy is by calendar days and rounded down, whatever the records show" {
  employee = inspector([week(-2, hours: 8)], [worked(1, "office", 8)])
  expect placed(employee, bonus(0, 2, 100)) == "66.66 office as_wages, 33.34 outside_policy"
  expect placed(employee, bonus(-2, 0, 100)) == "100.00 outside_policy"
  expect placed(employee, leave(366, 370, 100)) == "100.00 outside_policy"

  line = ledger_of(employee, [bonus(0, 2, 100)], plain_policy())[1]
  expect line.parts[0].placement is :charged(charge) and charge.days == [days(1, 2)]
}

test "odd cents go to the largest remainders, and in a tie to the lower class" {
  even = inspector([week(1, hours: 8)], [worked(1, "ground", 4), worked(2, "office", 4)])
  expect placed(even, bonus(1, 7, 100.01)) == "50.01 office as_wages, 50.00 ground as_wages"

  uneven = inspector([week(1, hours: 8)], [worked(1, "ground", 5), worked(2, "office", 3)])
  expect placed(uneven, bonus(1, 7, 0.01)) == "0.01 ground as_wages"
}

test "all of severance is excluded, whatever its dates" {
  period = each(days(1, 7), days(360, 370), days(400, 400))
  expect placed(climber(), OtherPay { kind: :severance, period, amount: 4000 })
    == "4000.00 severance"
}

test "expenses are excluded as far as their receipts go, whatever their dates" {
  expect placed(climber(), expenses(each(-9, 1), 7, 250, each(250, 300))) == "250.00 expenses"
  expect placed(climber(), expenses(-30, 0, 500, 200)) == "200.00 expenses, 300.00 outside_policy"
}

test "the rest of expenses is placed like a bonus" {
  expect placed(climber(), expenses(8, 9, 500, each(none, some(0)))) == "500.00 office as_wages"
  expect placed(climber(), expenses(20, 21, 500, 100)) == "400.00 rope no_wages, 100.00 expenses"
  expect placed(climber(), expenses(-1, 8, 1200, 200))
    == "400.00 office as_wages, 400.00 rope as_wages, 200.00 expenses, 200.00 outside_policy"
}

test "each payment has a line after the wages, in the order given, and identical ones both count" {
  lines = ledger_of(climber(), [leave(20, 21, 10), bonus(1, 7, 5), bonus(1, 7, 5)], plain_policy())
  expect report.ledger_table(lines) == """
    Ledger
      Ana, wages, 2026-01-01 to 2026-01-07  1,600.00
                                            1,600.00  rope: as the time records show
      Ana, wages, 2026-01-08 to 2026-01-14  1,600.00
                                            1,600.00  office: as the time records show
      Ana, leave, 2026-01-20 to 2026-01-21     10.00
                                                5.00  office: in proportion to their wages
                                                5.00  rope: in proportion to their wages
      Ana, bonus, 2026-01-01 to 2026-01-07      5.00
                                                5.00  rope: in proportion to their wages
      Ana, bonus, 2026-01-01 to 2026-01-07      5.00
                                                5.00  rope: in proportion to their wages

    """
}

test "wages or other pay that are too large to add up are refused" {
  most = Money.units(Int.max_value())
  expect placed(
    inspector([week(1, most, hours: 8), week(8, most, hours: 8)]),
    leave(1, 1, 1),
  ) fails TooLarge {}
  expect placed(climber(), bonus(1, 365, most)) fails TooLarge {}
}
