// Whole audits with other pay, exactly as the owner wrote them out.
import json
import ./employee { Employee }
import ./other_pay { OtherPay }
import ./outcomes { audit_of, statement_of, with_ledger }
import ./policy { Policy, RiskClass }
import ./samples { days, owners_policy, shifts }
import ./wage { Overtime, Wage }

test "a year's bonus follows the year's wages, and a December bonus follows December's" {
  employee = Employee {
    name: "Ana",
    classes: Set.of(["rope", "office"]),
    wages: [
      Wage {
        period: days(152, 158),
        hours: 48,
        regular: 1600,
        overtime: [Overtime { pay: 480, multiplier: 1.5 }],
      },
      Wage { period: days(341, 347), hours: 40, regular: 1920 },
    ],
    time_records: shifts(152, 157, "rope") + shifts(341, 345, "office"),
    other_pay: [
      OtherPay { kind: :bonus, period: days(1, 365), amount: 1000 },
      OtherPay { kind: :bonus, period: days(347, 365), amount: 300 },
    ],
  }

  expect with_ledger(owners_policy(), [employee]) == """
    Premium audit for 2026-01-01 to 2026-12-31

    Pay
      rope: Rope                  2,440.00
      office: Office              2,700.00
      Excluded: overtime premium    160.00
      Total                       5,300.00

    Premium
      rope: 2,440.00 at 18.5 per 100    451.40
      office: 2,700.00 at 0.35 per 100    9.45
      Audited premium                   460.85
      Estimated premium, already paid   500.00
      Refund                             39.15

    Ledger
      Ana, wages, 2026-06-01 to 2026-06-07  2,080.00
                                            1,920.00  rope: as the time records show
                                              160.00  excluded: overtime premium
      Ana, wages, 2026-12-07 to 2026-12-13  1,920.00
                                            1,920.00  office: as the time records show
      Ana, bonus, 2026-01-01 to 2026-12-31  1,000.00
                                              480.00  office: in proportion to their wages
                                              520.00  rope: in proportion to their wages
      Ana, bonus, 2026-12-13 to 2026-12-31    300.00
                                              300.00  office: in proportion to their wages

    """
}

test "leave follows all the wages, and a bonus for the same days has none to follow" {
  employee = Employee {
    name: "Ana",
    classes: Set.of(["rope", "office"]),
    wages: [
      Wage { period: days(152, 158), hours: 40, regular: 1600 },
      Wage { period: days(341, 347), hours: 40, regular: 1600 },
    ],
    time_records: shifts(152, 153, "rope")
      + shifts(154, 156, "office")
      + shifts(341, 345, "office"),
    other_pay: [
      OtherPay { kind: :leave, period: days(215, 221), amount: 1600 },
      OtherPay { kind: :bonus, period: days(215, 221), amount: 100 },
    ],
  }

  expect with_ledger(owners_policy(), [employee]) == """
    Premium audit for 2026-01-01 to 2026-12-31

    Pay
      rope: Rope      1,060.00
      office: Office  3,840.00
      Total           4,900.00

    Premium
      rope: 1,060.00 at 18.5 per 100    196.10
      office: 3,840.00 at 0.35 per 100   13.44
      Audited premium                   209.54
      Estimated premium, already paid   500.00
      Refund                            290.46

    Ledger
      Ana, wages, 2026-06-01 to 2026-06-07  1,600.00
                                              960.00  office: as the time records show
                                              640.00  rope: as the time records show
      Ana, wages, 2026-12-07 to 2026-12-13  1,600.00
                                            1,600.00  office: as the time records show
      Ana, leave, 2026-08-03 to 2026-08-09  1,600.00
                                            1,280.00  office: in proportion to their wages
                                              320.00  rope: in proportion to their wages
      Ana, bonus, 2026-08-03 to 2026-08-09    100.00
                                              100.00  rope: highest rate, with no wages to follow

    """
}

test "severance, expenses and pay outside the policy, for an employee with one class" {
  ben = Employee {
    name: "Ben",
    classes: Set.of(["rope"]),
    wages: [Wage { period: days(152, 158), regular: 1000 }],
    other_pay: [
      OtherPay { kind: :bonus, period: days(-183, 181), amount: 5000 },
      OtherPay { kind: :leave, period: days(369, 373), amount: 800 },
      OtherPay { kind: :severance, period: days(356, 375), amount: 4000 },
      OtherPay { kind: :expenses, period: days(-30, 0), amount: 500, receipts: 200 },
      OtherPay { kind: :expenses, period: days(152, 158), amount: 250, receipts: 300 },
    ],
  }

  expect with_ledger(owners_policy(), [ben]) == """
    Premium audit for 2026-01-01 to 2026-12-31

    Pay
      rope: Rope                                   3,479.45
      Excluded: earned outside the policy period   3,620.55
      Excluded: severance pay                      4,000.00
      Excluded: expenses with receipts               450.00
      Total                                       11,550.00

    Premium
      rope: 3,479.45 at 18.5 per 100   643.70
      Audited premium                  643.70
      Estimated premium, already paid  500.00
      Extra premium due                143.70

    Ledger
      Ben, wages, 2026-06-01 to 2026-06-07      1,000.00
                                                1,000.00  rope: the employee's only class
      Ben, bonus, 2025-07-01 to 2026-06-30      5,000.00
                                                2,479.45  rope: the employee's only class
                                                2,520.55  excluded: earned outside the policy period
      Ben, leave, 2027-01-04 to 2027-01-08        800.00
                                                  800.00  excluded: earned outside the policy period
      Ben, severance, 2026-12-22 to 2027-01-10  4,000.00
                                                4,000.00  excluded: severance pay
      Ben, expenses, 2025-12-01 to 2025-12-31     500.00
                                                  200.00  excluded: expenses with receipts
                                                  300.00  excluded: earned outside the policy period
      Ben, expenses, 2026-06-01 to 2026-06-07     250.00
                                                  250.00  excluded: expenses with receipts

    """
}

test "identical bonuses both count, and bring in no minimum for a class with no wages" {
  employee = Employee {
    name: "Ana",
    classes: Set.of(["rope", "ground", "office"]),
    wages: [Wage { period: days(152, 158), hours: 32, regular: 1600 }],
    time_records: shifts(152, 153, "ground") + shifts(154, 155, "office"),
    other_pay: [
      OtherPay { kind: :bonus, period: days(152, 158), amount: 100.01 },
      OtherPay { kind: :bonus, period: days(152, 158), amount: 100.01 },
    ],
  }

  classes = Map<Text, RiskClass>.of_pairs([
    ("rope", RiskClass { name: "Rope", rate: 18.5, minimum: 1500 }),
    ("ground", RiskClass { name: "Ground", rate: 5 }),
    ("office", RiskClass { name: "Office", rate: 0.35 }),
  ])
  expect with_ledger(Policy { ..owners_policy(), classes }, [employee]) == """
    Premium audit for 2026-01-01 to 2026-12-31

    Pay
      ground: Ground    900.00
      office: Office    900.02
      Total           1,800.02

    Premium
      ground: 900.00 at 5 per 100       45.00
      office: 900.02 at 0.35 per 100     3.15
      Audited premium                   48.15
      Estimated premium, already paid  500.00
      Refund                           451.85

    Ledger
      Ana, wages, 2026-06-01 to 2026-06-07  1,600.00
                                              800.00  office: as the time records show
                                              800.00  ground: as the time records show
      Ana, bonus, 2026-06-01 to 2026-06-07    100.01
                                               50.01  office: in proportion to their wages
                                               50.00  ground: in proportion to their wages
      Ana, bonus, 2026-06-01 to 2026-06-07    100.01
                                               50.01  office: in proportion to their wages
                                               50.00  ground: in proportion to their wages

    """
}

test "the savings from time records and from receipts" {
  employee = Employee {
    name: "Ana",
    classes: Set.of(["rope", "office"]),
    wages: [Wage { period: days(152, 158), hours: 40, regular: 1600 }],
    time_records: shifts(152, 152, "rope") + shifts(153, 154, "office"),
    other_pay: [
      OtherPay { kind: :bonus, period: days(1, 365), amount: 5000 },
      OtherPay { kind: :expenses, period: days(152, 181), amount: 1400, receipts: 400 },
      OtherPay { kind: :expenses, period: days(121, 151), amount: 90, receipts: 90 },
    ],
  }

  expect statement_of(owners_policy(), [employee]) == """
    Premium audit for 2026-01-01 to 2026-12-31

    Pay
      rope: Rope                        4,560.00
      office: Office                    3,040.00
      Excluded: expenses with receipts    490.00
      Total                             8,090.00

    Premium
      rope: 4,560.00 at 18.5 per 100    843.60
      office: 3,040.00 at 0.35 per 100   10.64
      Audited premium                   854.24
      Estimated premium, already paid   500.00
      Extra premium due                 354.24

    Missing documents
      Ana: time records that match the hours paid, which could save 551.76
        2026-06-01 to 2026-06-07
      Ana: receipts for their expenses, which could save 112.40
        2026-06-01 to 2026-06-30
      With all of these, the premium could fall to 262.68.

    """
}

test "the hours paid move leave, and an overtime rate doesn't" {
  employee = Employee {
    name: "Ana",
    classes: Set.of(["rope", "office"]),
    wages: [Wage { period: days(152, 158), regular: 1700, overtime: [Overtime { pay: 300 }] }],
    time_records: shifts(152, 152, "rope") + shifts(153, 156, "office"),
    other_pay: [OtherPay { kind: :leave, period: days(215, 221), amount: 1000 }],
  }

  expect statement_of(owners_policy(), [employee]) == """
    Premium audit for 2026-01-01 to 2026-12-31

    Pay
      rope: Rope  3,000.00
      Total       3,000.00

    Premium
      rope: 3,000.00 at 18.5 per 100   555.00
      Audited premium                  555.00
      Estimated premium, already paid  500.00
      Extra premium due                 55.00

    Missing documents
      Ana: the hours paid, which could save 435.60
        2026-06-01 to 2026-06-07
      Ana: the rate of their overtime pay, which could save 18.50
        2026-06-01 to 2026-06-07
      With all of these, the premium could fall to 115.42.

    """
}

test "expenses and their missing receipts in the JSON" {
  employee = Employee {
    name: "Ana",
    classes: Set.of(["rope", "office"]),
    wages: [Wage { period: days(152, 158), hours: 8, regular: 1000 }],
    time_records: shifts(152, 152, "rope"),
    other_pay: [OtherPay { kind: :expenses, period: days(-9, 160), amount: 1900, receipts: 200 }],
  }

  expect json.encode(audit_of(owners_policy(), [employee]))
    == [
      `{"balance":{"refund":19.00},"premium":{"classes":[{"class":"rope","pay":2600.00,`,
      `"premium":481.00},{"class":"office","pay":0.00,"premium":0.00}],`,
      `"before_discounts":481.00,"discounts":[],"minimum":0.00,"added_for_minimum":0.00,`,
      `"total":481.00},"missing":{"documents":[{"payee":"Ana","document":"receipts",`,
      `"periods":[{"first":"2025-12-22","last":"2026-06-09"}],"saving":296.00}],`,
      `"premium_with_all":185.00},"totals":{"pay":2900.00,"by_class":{"rope":2600.00},`,
      `"excluded":{"expenses":200.00,"outside_policy":100.00}},"ledger":[{"payee":"Ana",`,
      `"period":{"first":"2026-06-01","last":"2026-06-07"},"pay":1000.00,`,
      `"parts":[{"amount":1000.00,"placement":{"charged":{"class":"rope",`,
      `"basis":"time_records","days":[{"first":"2026-06-01","last":"2026-06-07"}]}}}]},`,
      `{"payee":"Ana","kind":"expenses","period":{"first":"2025-12-22","last":"2026-06-09"},`,
      `"pay":1900.00,"parts":[{"amount":1600.00,"placement":{"charged":{"class":"rope",`,
      `"basis":"as_wages","days":[{"first":"2026-01-01","last":"2026-06-09"}]}}},`,
      `{"amount":200.00,"placement":{"excluded":"expenses"}},{"amount":100.00,`,
      `"placement":{"excluded":"outside_policy"}}]}]}`,
    ].join("")
}
