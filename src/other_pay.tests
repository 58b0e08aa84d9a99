import ./employee { Employee }
import ./outcomes { audit_of, with_ledger }
import ./policy { Policy, RiskClass }
import ./report
import ./samples {
  ana, bonus, climber, days, expenses, inspector, leave, owners_policy, plain_policy, shifts, week,
  with_other_pay, worked,
}
import ./wage { Overtime, Wage }

fn ledger_of(employee: Employee, other_pay: [OtherPay], policy: Policy) -> List<Line> {
  audit_of(policy, [with_other_pay(employee, other_pay)]).ledger
}

// Says where each part of the payment went.
fn placed(employee: Employee, payment: OtherPay, policy: Policy = plain_policy()) -> Text {
  line = ledger_of(employee, [payment], policy)[employee.wages.size]
  line.parts
    .map(part => match part.placement {
      :charged(charge) => "{part.amount} {charge.class} {charge.basis.name}"
      :excluded(reason) => "{part.amount} {reason.name}"
    })
    .join(", ")
}

test "a bonus follows each pay period that has one of its days, and each counts whole" {
  expect placed(climber(), bonus(1, 7, 300)) == "300.00 rope as_wages"
  expect placed(climber(), bonus(14, 31, 300)) == "300.00 office as_wages"
  expect placed(climber(), bonus(7, each(8, 365), 300))
    == "150.00 office as_wages, 150.00 rope as_wages"
}

test "leave follows all of the pay periods, wherever its days are" {
  first = each(1, 8, 200)
  expect placed(climber(), leave(first, first + 4, 300))
    == "150.00 office as_wages, 150.00 rope as_wages"
}

test "it's the wages' charge that's followed, and not their hours or their pay outside the policy" {
  employee = inspector(
    [week(-5, 700, hours: 8), week(8, 300, hours: 8), week(400, hours: 8)],
    [worked(8, "office", 8)],
  )
  expect placed(employee, leave(20, 24, 1000)) == "750.00 office as_wages, 250.00 rope as_wages"
}

test "the overtime premium counts in the wages that are followed, whether or not it's excluded" {
  var employee = climber()
  employee.wages[0].overtime.push(Overtime {
    pay: 3200,
    multiplier: each(none, some(1.5), some(2)),
  })

  policy = Policy { ..plain_policy(), excludes_overtime_premium: each(true, false) }
  expect placed(employee, bonus(1, 365, 1000), policy)
    == "250.00 office as_wages, 750.00 rope as_wages"
}

test "with no charged wages to follow, it all goes to the highest class" {
  expect placed(climber(), bonus(15, 365, 100)) == "100.00 rope no_wages"

  // These have no wages, no pay, or only hours that were worked before the policy.
  wages = each(List<Wage>(), [week(-2, 0, hours: 8)], [week(-2, hours: 8)])
  payment = each(bonus(1, 4, 100), leave(1, 4, 100))
  expect placed(inspector(wages, [worked(0, "office", 8)]), payment) == "100.00 rope no_wages"
}

test "an employee with one class needs no wages to follow" {
  employee = ana([week(1, hours: 8)], classes: ["office"])
  expect placed(employee, bonus(each(1, 8), 31, 100)) == "100.00 office only_class"
}

test "the share inside the policy is by calendar days and rounded down, whatever the records show" {
  employee = inspector([week(-2, hours: 8)], [worked(1, "office", 8)])
  expect placed(employee, bonus(0, 2, 100)) == "66.66 office as_wages, 33.34 outside_policy"
  expect placed(employee, bonus(-2, 0, 100)) == "100.00 outside_policy"
  expect placed(employee, leave(366, 370, 100)) == "100.00 outside_policy"

  line = ledger_of(employee, [bonus(0, 2, 100)], plain_policy())[1]
  expect line.parts[0].placement is :charged(charge) and charge.days == [days(1, 2)]
}

test "odd cents go to the largest remainders, and in a tie to the lower class" {
  even = inspector([week(1, hours: 8)], [worked(1, "ground", 4), worked(2, "office", 4)])
  expect placed(even, bonus(1, 7, 100.01)) == "50.01 office as_wages, 50.00 ground as_wages"

  uneven = inspector([week(1, hours: 8)], [worked(1, "ground", 5), worked(2, "office", 3)])
  expect placed(uneven, bonus(1, 7, 0.01)) == "0.01 ground as_wages"
}

test "all of severance is excluded, whatever its dates" {
  period = each(days(1, 7), days(360, 370), days(400, 400))
  expect placed(climber(), OtherPay { kind: :severance, period, amount: 4000 })
    == "4000.00 severance"
}

test "expenses are excluded as far as their receipts go, whatever their dates" {
  expect placed(climber(), expenses(each(-9, 1), 7, 250, each(250, 300))) == "250.00 expenses"
  expect placed(climber(), expenses(-30, 0, 500, 200)) == "200.00 expenses, 300.00 outside_policy"
}

test "the rest of expenses is placed like a bonus" {
  expect placed(climber(), expenses(8, 9, 500, each(none, some(0)))) == "500.00 office as_wages"
  expect placed(climber(), expenses(20, 21, 500, 100)) == "400.00 rope no_wages, 100.00 expenses"
  expect placed(climber(), expenses(-1, 8, 1200, 200))
    == "400.00 office as_wages, 400.00 rope as_wages, 200.00 expenses, 200.00 outside_policy"
}

test "each payment has a line after the wages, in the order given, and identical ones both count" {
  lines = ledger_of(climber(), [leave(20, 21, 10), bonus(1, 7, 5), bonus(1, 7, 5)], plain_policy())
  expect report.ledger_table(lines) == """
    Ledger
      Ana, wages, 2026-01-01 to 2026-01-07  1,600.00
                                            1,600.00  rope: as the time records show
      Ana, wages, 2026-01-08 to 2026-01-14  1,600.00
                                            1,600.00  office: as the time records show
      Ana, leave, 2026-01-20 to 2026-01-21     10.00
                                                5.00  office: in proportion to their wages
                                                5.00  rope: in proportion to their wages
      Ana, bonus, 2026-01-01 to 2026-01-07      5.00
                                                5.00  rope: in proportion to their wages
      Ana, bonus, 2026-01-01 to 2026-01-07      5.00
                                                5.00  rope: in proportion to their wages

    """
}

test "wages or other pay that are too large to add up are refused" {
  most = Money.units(Int.max_value())
  expect placed(
    inspector([week(1, most, hours: 8), week(8, most, hours: 8)]),
    leave(1, 1, 1),
  ) fails TooLarge {}
  expect placed(climber(), bonus(1, 365, most)) fails TooLarge {}
}

test "a year's bonus follows the year's wages, and a December bonus follows December's" {
  employee = Employee {
    name: "Ana",
    classes: Set.of(["rope", "office"]),
    wages: [
      Wage {
        period: days(152, 158),
        hours: 48,
        regular: 1600,
        overtime: [Overtime { pay: 480, multiplier: 1.5 }],
      },
      Wage { period: days(341, 347), hours: 40, regular: 1920 },
    ],
    time_records: shifts(152, 157, "rope") + shifts(341, 345, "office"),
    other_pay: [
      OtherPay { kind: :bonus, period: days(1, 365), amount: 1000 },
      OtherPay { kind: :bonus, period: days(347, 365), amount: 300 },
    ],
  }

  expect with_ledger(owners_policy(), [employee]) == """
    Premium audit for 2026-01-01 to 2026-12-31

    Pay
      rope: Rope                  2,440.00
      office: Office              2,700.00
      Excluded: overtime premium    160.00
      Total                       5,300.00

    Premium
      rope: 2,440.00 at 18.5 per 100    451.40
      office: 2,700.00 at 0.35 per 100    9.45
      Audited premium                   460.85
      Estimated premium, already paid   500.00
      Refund                             39.15

    Ledger
      Ana, wages, 2026-06-01 to 2026-06-07  2,080.00
                                            1,920.00  rope: as the time records show
                                              160.00  excluded: overtime premium
      Ana, wages, 2026-12-07 to 2026-12-13  1,920.00
                                            1,920.00  office: as the time records show
      Ana, bonus, 2026-01-01 to 2026-12-31  1,000.00
                                              480.00  office: in proportion to their wages
                                              520.00  rope: in proportion to their wages
      Ana, bonus, 2026-12-13 to 2026-12-31    300.00
                                              300.00  office: in proportion to their wages

    """
}

test "leave follows all the wages, and a bonus for the same days has none to follow" {
  employee = Employee {
    name: "Ana",
    classes: Set.of(["rope", "office"]),
    wages: [
      Wage { period: days(152, 158), hours: 40, regular: 1600 },
      Wage { period: days(341, 347), hours: 40, regular: 1600 },
    ],
    time_records: shifts(152, 153, "rope")
      + shifts(154, 156, "office")
      + shifts(341, 345, "office"),
    other_pay: [
      OtherPay { kind: :leave, period: days(215, 221), amount: 1600 },
      OtherPay { kind: :bonus, period: days(215, 221), amount: 100 },
    ],
  }

  expect with_ledger(owners_policy(), [employee]) == """
    Premium audit for 2026-01-01 to 2026-12-31

    Pay
      rope: Rope      1,060.00
      office: Office  3,840.00
      Total           4,900.00

    Premium
      rope: 1,060.00 at 18.5 per 100    196.10
      office: 3,840.00 at 0.35 per 100   13.44
      Audited premium                   209.54
      Estimated premium, already paid   500.00
      Refund                            290.46

    Ledger
      Ana, wages, 2026-06-01 to 2026-06-07  1,600.00
                                              960.00  office: as the time records show
                                              640.00  rope: as the time records show
      Ana, wages, 2026-12-07 to 2026-12-13  1,600.00
                                            1,600.00  office: as the time records show
      Ana, leave, 2026-08-03 to 2026-08-09  1,600.00
                                            1,280.00  office: in proportion to their wages
                                              320.00  rope: in proportion to their wages
      Ana, bonus, 2026-08-03 to 2026-08-09    100.00
                                              100.00  rope: highest rate, with no wages to follow

    """
}

test "severance, expenses and pay outside the policy, for an employee with one class" {
  ben = Employee {
    name: "Ben",
    classes: Set.of(["rope"]),
    wages: [Wage { period: days(152, 158), regular: 1000 }],
    other_pay: [
      OtherPay { kind: :bonus, period: days(-183, 181), amount: 5000 },
      OtherPay { kind: :leave, period: days(369, 373), amount: 800 },
      OtherPay { kind: :severance, period: days(356, 375), amount: 4000 },
      OtherPay { kind: :expenses, period: days(-30, 0), amount: 500, receipts: 200 },
      OtherPay { kind: :expenses, period: days(152, 158), amount: 250, receipts: 300 },
    ],
  }

  expect with_ledger(owners_policy(), [ben]) == """
    Premium audit for 2026-01-01 to 2026-12-31

    Pay
      rope: Rope                                   3,479.45
      Excluded: earned outside the policy period   3,620.55
      Excluded: severance pay                      4,000.00
      Excluded: expenses with receipts               450.00
      Total                                       11,550.00

    Premium
      rope: 3,479.45 at 18.5 per 100   643.70
      Audited premium                  643.70
      Estimated premium, already paid  500.00
      Extra premium due                143.70

    Ledger
      Ben, wages, 2026-06-01 to 2026-06-07      1,000.00
                                                1,000.00  rope: the employee's only class
      Ben, bonus, 2025-07-01 to 2026-06-30      5,000.00
                                                2,479.45  rope: the employee's only class
                                                2,520.55  excluded: earned outside the policy period
      Ben, leave, 2027-01-04 to 2027-01-08        800.00
                                                  800.00  excluded: earned outside the policy period
      Ben, severance, 2026-12-22 to 2027-01-10  4,000.00
                                                4,000.00  excluded: severance pay
      Ben, expenses, 2025-12-01 to 2025-12-31     500.00
                                                  200.00  excluded: expenses with receipts
                                                  300.00  excluded: earned outside the policy period
      Ben, expenses, 2026-06-01 to 2026-06-07     250.00
                                                  250.00  excluded: expenses with receipts

    """
}

test "identical bonuses both count, and bring in no minimum for a class with no wages" {
  employee = Employee {
    name: "Ana",
    classes: Set.of(["rope", "ground", "office"]),
    wages: [Wage { period: days(152, 158), hours: 32, regular: 1600 }],
    time_records: shifts(152, 153, "ground") + shifts(154, 155, "office"),
    other_pay: [
      OtherPay { kind: :bonus, period: days(152, 158), amount: 100.01 },
      OtherPay { kind: :bonus, period: days(152, 158), amount: 100.01 },
    ],
  }

  classes = Map<Text, RiskClass>.of_pairs([
    ("rope", RiskClass { name: "Rope", rate: 18.5, minimum: 1500 }),
    ("ground", RiskClass { name: "Ground", rate: 5 }),
    ("office", RiskClass { name: "Office", rate: 0.35 }),
  ])
  expect with_ledger(Policy { ..owners_policy(), classes }, [employee]) == """
    Premium audit for 2026-01-01 to 2026-12-31

    Pay
      ground: Ground    900.00
      office: Office    900.02
      Total           1,800.02

    Premium
      ground: 900.00 at 5 per 100       45.00
      office: 900.02 at 0.35 per 100     3.15
      Audited premium                   48.15
      Estimated premium, already paid  500.00
      Refund                           451.85

    Ledger
      Ana, wages, 2026-06-01 to 2026-06-07  1,600.00
                                              800.00  office: as the time records show
                                              800.00  ground: as the time records show
      Ana, bonus, 2026-06-01 to 2026-06-07    100.01
                                               50.01  office: in proportion to their wages
                                               50.00  ground: in proportion to their wages
      Ana, bonus, 2026-06-01 to 2026-06-07    100.01
                                               50.01  office: in proportion to their wages
                                               50.00  ground: in proportion to their wages

    """
}
