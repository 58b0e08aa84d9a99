// Whole audits with other pay, exactly as the owner wrote them out.
import ./employee { Employee }
import ./other_pay { OtherPay }
import ./outcomes { with_ledger }
import ./policy { Policy, RiskClass }
import ./samples { days, owners_policy, shifts }
import ./wage { Overtime, Wage }

test "a year's bonus follows the year's wages, and a December bonus follows December's" {
  employee = Employee {
    name: "Ana",
    classes: Set.of(["rope", "office"]),
    wages: [
      Wage {
        period: days(152, 158),
        hours: 48,
        regular: 1600,
        overtime: [Overtime { pay: 480, multiplier: 1.5 }],
      },
      Wage { period: days(341, 347), hours: 40, regular: 1920 },
    ],
    time_records: shifts(152, 157, "rope") + shifts(341, 345, "office"),
    other_pay: [
      OtherPay { kind: :bonus, period: days(1, 365), amount: 1000 },
      OtherPay { kind: :bonus, period: days(347, 365), amount: 300 },
    ],
  }

  expect with_ledger(owners_policy(), [employee]) == """
    Premium audit for 2026-01-01 to 2026-12-31

    Pay
      rope: Rope                  2,440.00
      office: Office              2,700.00
      Excluded: overtime premium    160.00
      Total                       5,300.00

    Premium
      rope: 2,440.00 at 18.5 per 100    451.40
      office: 2,700.00 at 0.35 per 100    9.45
      Audited premium                   460.85
      Estimated premium, already paid   500.00
      Refund                             39.15

    Ledger
      Ana, wages, 2026-06-01 to 2026-06-07  2,080.00
                                            1,920.00  rope: as the time records show
                                              160.00  excluded: overtime premium
      Ana, wages, 2026-12-07 to 2026-12-13  1,920.00
                                            1,920.00  office: as the time records show
      Ana, bonus, 2026-01-01 to 2026-12-31  1,000.00
                                              480.00  office: in proportion to their wages
                                              520.00  rope: in proportion to their wages
      Ana, bonus, 2026-12-13 to 2026-12-31    300.00
                                              300.00  office: in proportion to their wages

    """
}

test "leave follows all the wages, and a bonus for the same days has none to follow" {
  employee = Employee {
    name: "Ana",
    classes: Set.of(["rope", "office"]),
    wages: [
      Wage { period: days(152, 158), hours: 40, regular: 1600 },
      Wage { period: days(341, 347), hours: 40, regular: 1600 },
    ],
    time_records: shifts(152, 153, "rope")
      + shifts(154, 156, "office")
      + shifts(341, 345, "office"),
    other_pay: [
      OtherPay { kind: :leave, period: days(215, 221), amount: 1600 },
      OtherPay { kind: :bonus, period: days(215, 221), amount: 100 },
    ],
  }

  expect with_ledger(owners_policy(), [employee]) == """
    Premium audit for 2026-01-01 to 2026-12-31

    Pay
      rope: Rope      1,060.00
      office: Office  3,840.00
      Total           4,900.00

    Premium
      rope: 1,060.00 at 18.5 per 100    196.10
      office: 3,840.00 at 0.35 per 100   13.44
      Audited premium                   209.54
      Estimated premium, already paid   500.00
      Refund                            290.46

    Ledger
      Ana, wages, 2026-06-01 to 2026-06-07  1,600.00
                                              960.00  office: as the time records show
                                              640.00  rope: as the time records show
      Ana, wages, 2026-12-07 to 2026-12-13  1,600.00
                                            1,600.00  office: as the time records show
      Ana, leave, 2026-08-03 to 2026-08-09  1,600.00
                                            1,280.00  office: in proportion to their wages
                                              320.00  rope: in proportion to their wages
      Ana, bonus, 2026-08-03 to 2026-08-09    100.00
                                              100.00  rope: highest rate, with no wages to follow

    """
}

test "severance, expenses and pay outside the policy, for an employee with one class" {
  ben = Employee {
    name: "Ben",
    classes: Set.of(["rope"]),
    wages: [Wage { period: days(152, 158), regular: 1000 }],
    other_pay: [
      OtherPay { kind: :bonus, period: days(-183, 181), amount: 5000 },
      OtherPay { kind: :leave, period: days(369, 373), amount: 800 },
      OtherPay { kind: :severance, period: days(356, 375), amount: 4000 },
      OtherPay { kind: :expenses, period: days(-30, 0), amount: 500, receipts: 200 },
      OtherPay { kind: :expenses, period: days(152, 158), amount: 250, receipts: 300 },
    ],
  }

  expect with_ledger(owners_policy(), [ben]) == """
    Premium audit for 2026-01-01 to 2026-12-31

    Pay
      rope: Rope                                   3,479.45
      Excluded: earned outside the policy period   3,620.55
      Excluded: severance pay                      4,000.00
      Excluded: expenses with receipts               450.00
      Total                                       11,550.00

    Premium
      rope: 3,479.45 at 18.5 per 100   643.70
      Audited premium                  643.70
      Estimated premium, already paid  500.00
      Extra premium due                143.70

    Ledger
      Ben, wages, 2026-06-01 to 2026-06-07      1,000.00
                                                1,000.00  rope: the employee's only class
      Ben, bonus, 2025-07-01 to 2026-06-30      5,000.00
                                                2,479.45  rope: the employee's only class
                                                2,520.55  excluded: earned outside the policy period
      Ben, leave, 2027-01-04 to 2027-01-08        800.00
                                                  800.00  excluded: earned outside the policy period
      Ben, severance, 2026-12-22 to 2027-01-10  4,000.00
                                                4,000.00  excluded: severance pay
      Ben, expenses, 2025-12-01 to 2025-12-31     500.00
                                                  200.00  excluded: expenses with receipts
                                                  300.00  excluded: earned outside the policy period
      Ben, expenses, 2026-06-01 to 2026-06-07     250.00
                                                  250.00  excluded: expenses with receipts

    """
}

test "identical bonuses both count, and bring in no minimum for a class with no wages" {
  employee = Employee {
    name: "Ana",
    classes: Set.of(["rope", "ground", "office"]),
    wages: [Wage { period: days(152, 158), hours: 32, regular: 1600 }],
    time_records: shifts(152, 153, "ground") + shifts(154, 155, "office"),
    other_pay: [
      OtherPay { kind: :bonus, period: days(152, 158), amount: 100.01 },
      OtherPay { kind: :bonus, period: days(152, 158), amount: 100.01 },
    ],
  }

  classes = Map<Text, RiskClass>.of_pairs([
    ("rope", RiskClass { name: "Rope", rate: 18.5, minimum: 1500 }),
    ("ground", RiskClass { name: "Ground", rate: 5 }),
    ("office", RiskClass { name: "Office", rate: 0.35 }),
  ])
  expect with_ledger(Policy { ..owners_policy(), classes }, [employee]) == """
    Premium audit for 2026-01-01 to 2026-12-31

    Pay
      ground: Ground    900.00
      office: Office    900.02
      Total           1,800.02

    Premium
      ground: 900.00 at 5 per 100       45.00
      office: 900.02 at 0.35 per 100     3.15
      Audited premium                   48.15
      Estimated premium, already paid  500.00
      Refund                           451.85

    Ledger
      Ana, wages, 2026-06-01 to 2026-06-07  1,600.00
                                              800.00  office: as the time records show
                                              800.00  ground: as the time records show
      Ana, bonus, 2026-06-01 to 2026-06-07    100.01
                                               50.01  office: in proportion to their wages
                                               50.00  ground: in proportion to their wages
      Ana, bonus, 2026-06-01 to 2026-06-07    100.01
                                               50.01  office: in proportion to their wages
                                               50.00  ground: in proportion to their wages

    """
}
