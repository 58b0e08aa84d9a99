// Which documents a payee lacks, for which days, and where each would move their pay. The hours
// paid are in hours_paid.tests.
import json
import ./money { Amount }
import ./outcomes { advice, audit_of, statement_of, summary }
import ./samples {
  ana, bonus, certificate, climber, days, expenses, inspector, leave, owners_policy, plain_policy,
  shifts, undocumented, uninsured, unrecorded, week, with_minimum, with_other_pay, worked,
}
import ./subcontractor { Invoice, Subcontractor }
import ./wage { Overtime }

fn pay(pairs: [(Text, Amount)]) -> Payroll { Map.of_pairs(pairs) }

test "a certificate is missing for the uninsured days, and would remove their charge" {
  riggers = Subcontractor {
    name: "Riggers",
    class: "rope",
    invoices: [
      Invoice { number: "2", period: days(11, 20), amount: 1000 },
      Invoice { number: "1", period: days(1, 10), amount: 1000 },
    ],
    certificates: [certificate(days(3, 8))],
  }

  policy = plain_policy()
  lines = riggers.lines(policy)
  prospect = Prospect.subcontractor(SubcontractorProspect(riggers, lines))
  expect prospect.periods_without(:certificate) == [days(1, 2), days(9, 20)]
  expect prospect.periods_without(each(:time_records, :overtime_rates)).is_empty()
  expect prospect.payroll_with([], "rope") == pay([("rope", 1400)])
  expect prospect.payroll_with([:certificate], "rope").is_empty()
}

test "time records and overtime rates each move an employee's pay, alone or together" {
  overtime = [Overtime { pay: 300 }]
  wages = [
    week(1, 200, hours: 8),
    Wage { ..week(8, 1000, hours: 48), overtime },
    week(15, 1000, hours: 40),
    Wage { ..week(400, 1000, hours: 48), overtime },
  ]

  employee = ana(wages, [worked(2, "rope", 8)])
  policy = plain_policy()
  lines = employee.lines(policy)
  prospect = Prospect.employee(EmployeeProspect(employee, lines, policy))
  expect prospect.periods_without(:time_records) == [days(8, 21)]
  expect prospect.periods_without(:overtime_rates) == [days(8, 14)]
  expect prospect.payroll_with([], "office") == pay([("rope", 2500)])
  expect prospect.payroll_with([:overtime_rates], "office") == pay([("rope", 2400)])
  expect prospect.payroll_with([:time_records], "office") == pay([("rope", 200), ("office", 2300)])
  expect prospect.payroll_with([:time_records, :overtime_rates], "office")
    == pay([("rope", 200), ("office", 2200)])
}

test "the saving from time records counts the other pay that would move, and no more" {
  employee = inspector([week(1, 1000, hours: 8), week(8, 1000, hours: 8)], [worked(8, "rope", 8)])
  expect advice(plain_policy(), [with_other_pay(employee, [bonus(1, 7, 1000)])])
    == "Ana time_records 1..7 390.00, leaves 210.00"
  expect advice(plain_policy(), [with_other_pay(employee, [leave(1, 7, 1000)])])
    == "Ana time_records 1..7 292.50, leaves 307.50"
  expect advice(plain_policy(), [with_other_pay(employee, [bonus(each(8, 15), 31, 1000)])])
    == "Ana time_records 1..7 195.00, leaves 405.00"
}

test "other pay moves with the wages of a pay period that crosses an end of the policy" {
  expect advice(plain_policy(), [
    with_other_pay(inspector([week(-5, 7000, hours: 8)]), [bonus(1, 31, 1000)]),
  ]) == "Ana time_records -5..1 390.00, leaves 10.00"
}

test "an overtime rate moves no other pay, alone or with time records" {
  wage = Wage { ..week(1, 700, hours: 8), overtime: [Overtime { pay: 300 }] }
  expect advice(plain_policy(), [
    with_other_pay(inspector([wage, week(8, 1000, hours: 8)], [worked(8, "ground", 8)]), [
      leave(20, 21, 2000),
    ]),
  ]) == "Ana time_records 1..7 390.00, Ana overtime_rates 1..7 20.00, leaves 109.50"
}

test "receipts are asked for the whole period of each expenses payment that's short of them" {
  payments = [
    expenses(360, 369, 1000),
    expenses(1, 5, 300, 299),
    expenses(4, 7, 100, 0),
    expenses(20, 21, 90, each(90, 91)),
    expenses(30, 31, 0),
    expenses(-9, -5, 500),
    bonus(8, 9, 1000),
  ]

  expect advice(plain_policy(), [with_other_pay(climber(), payments)])
    == "Ana receipts 1..7 360..369 140.20, leaves 333.00"
}

test "the savings from time records and from receipts" {
  employee = Employee {
    name: "Ana",
    classes: Set.of(["rope", "office"]),
    wages: [Wage { period: days(152, 158), hours: 40, regular: 1600 }],
    time_records: shifts(152, 152, "rope") + shifts(153, 154, "office"),
    other_pay: [
      OtherPay { kind: :bonus, period: days(1, 365), amount: 5000 },
      OtherPay { kind: :expenses, period: days(152, 181), amount: 1400, receipts: 400 },
      OtherPay { kind: :expenses, period: days(121, 151), amount: 90, receipts: 90 },
    ],
  }

  expect statement_of(owners_policy(), [employee]) == """
    Premium audit for 2026-01-01 to 2026-12-31

    Pay
      rope: Rope                        4,560.00
      office: Office                    3,040.00
      Excluded: expenses with receipts    490.00
      Total                             8,090.00

    Premium
      rope: 4,560.00 at 18.5 per 100    843.60
      office: 3,040.00 at 0.35 per 100   10.64
      Audited premium                   854.24
      Estimated premium, already paid   500.00
      Extra premium due                 354.24

    Missing documents
      Ana: time records that match the hours paid, which could save 551.76
        2026-06-01 to 2026-06-07
      Ana: receipts for their expenses, which could save 112.40
        2026-06-01 to 2026-06-30
      With all of these, the premium could fall to 262.68.

    """
}

test "expenses and their missing receipts in the JSON" {
  employee = Employee {
    name: "Ana",
    classes: Set.of(["rope", "office"]),
    wages: [Wage { period: days(152, 158), hours: 8, regular: 1000 }],
    time_records: shifts(152, 152, "rope"),
    other_pay: [OtherPay { kind: :expenses, period: days(-9, 160), amount: 1900, receipts: 200 }],
  }

  expect json.encode(audit_of(owners_policy(), [employee]))
    == [
      `{"balance":{"refund":19.00},"premium":{"classes":[{"class":"rope","pay":2600.00,`,
      `"premium":481.00},{"class":"office","pay":0.00,"premium":0.00}],`,
      `"before_discounts":481.00,"discounts":[],"minimum":0.00,"added_for_minimum":0.00,`,
      `"total":481.00},"missing":{"documents":[{"payee":"Ana","document":"receipts",`,
      `"periods":[{"first":"2025-12-22","last":"2026-06-09"}],"saving":296.00}],`,
      `"premium_with_all":185.00},"totals":{"pay":2900.00,"by_class":{"rope":2600.00},`,
      `"excluded":{"expenses":200.00,"outside_policy":100.00}},"ledger":[{"payee":"Ana",`,
      `"period":{"first":"2026-06-01","last":"2026-06-07"},"pay":1000.00,`,
      `"parts":[{"amount":1000.00,"placement":{"charged":{"class":"rope",`,
      `"basis":"time_records","days":[{"first":"2026-06-01","last":"2026-06-07"}]}}}]},`,
      `{"payee":"Ana","kind":"expenses","period":{"first":"2025-12-22","last":"2026-06-09"},`,
      `"pay":1900.00,"parts":[{"amount":1600.00,"placement":{"charged":{"class":"rope",`,
      `"basis":"as_wages","days":[{"first":"2026-01-01","last":"2026-06-09"}]}}},`,
      `{"amount":200.00,"placement":{"excluded":"expenses"}},{"amount":100.00,`,
      `"placement":{"excluded":"outside_policy"}}]}]}`,
    ].join("")
}

test "the saving from time records moves the pay that's charged, and leaves it inside" {
  period = each(days(-2, 4), days(362, 368))
  wage = Wage { period, hours: each(none, some(40)), regular: 1400 }
  expect summary(owners_policy(), ana([wage], []))
    == "rope 800.00, outside_policy 600.00, premium 148.00, time_records saves 145.20"
}

test "time records aren't asked of someone with one class" {
  wage = Wage { period: days(-2, 4), hours: 40, regular: 1400 }
  expect summary(owners_policy(), ana([wage], [], ["rope"]))
    == "rope 800.00, outside_policy 600.00, premium 148.00"
}

test "the overtime rate is asked for only if some of the hours paid could be inside" {
  overtime = [Overtime { pay: 300 }]
  crossing = Wage { period: days(-2, 4), hours: 8, regular: 100, overtime }
  later = Wage { period: days(5, 11), regular: 1000, overtime }
  (record, asked) = each(
    (worked(0, "rope", 8), days(5, 11)),
    (worked(0, "rope", 7), days(-2, 11)),
    (worked(0, "rope", 9), days(-2, 11)),
    (worked(1, "rope", 8), days(-2, 11)),
  )

  employee = ana([crossing, later], [record], ["rope"])
  requests = audit_of(owners_policy(), [employee]).missing.documents
  expect requests.size == 1 and requests[0].periods == [asked]
}

test "a record of no hours inside the policy doesn't bring in the overtime rate" {
  overtime = [Overtime { pay: 300 }]
  crossing = Wage { period: days(-2, 4), hours: 8, regular: 100, overtime }
  var employee = ana([crossing], [worked(0, "rope", 8), worked(1, "rope", 0), worked(5, "rope", 8)])
  employee.wages.push(Wage { ..crossing, period: days(5, 11) })
  requests = audit_of(owners_policy(), [employee]).missing.documents
  expect requests.size == 1 and requests[0].periods == [days(5, 11)]
}

test "nothing is asked of a subcontractor who's insured" {
  insured = Subcontractor {
    ..uninsured("A", "rope", 500),
    certificates: [certificate(days(1, 10))],
  }

  expect advice(plain_policy(), [], [insured]) == "leaves 0.00"
}

test "time records aren't asked for a pay period in which nothing was paid" {
  var employee = unrecorded("Ana", ["rope", "office"], 1000)
  employee.wages.extend([
    Wage { period: days(8, 14), hours: each(none, some(0), some(40)), regular: 0 },
    Wage { period: days(15, 21), regular: 0, overtime: [Overtime { pay: 300, multiplier: 1.5 }] },
  ])

  requests = audit_of(plain_policy(), [employee]).missing.documents
  expect requests.size == 1 and requests[0].periods == [days(1, 7), days(15, 21)]
}

test "the rate of overtime that paid nothing isn't asked for" {
  var employee = Employee { ..undocumented(), classes: Set.of(["rope"]) }
  employee.wages.push(Wage { period: days(8, 14), regular: 1000, overtime: [Overtime { pay: 0 }] })
  requests = audit_of(plain_policy(), [employee]).missing.documents
  expect requests.size == 1 and requests[0].periods == [days(1, 7)]
}

// Her one cent is in the office, and goes to the ground once that has most of her hours.
test "a saving allows for the odd cent that fuller time records move" {
  time_records = [worked(1, "ground", 1), worked(2, "office", 2)]
  employee = ana([week(1, 0.01, hours: 5)], time_records, ["ground", "office"])
  expect advice(with_minimum(plain_policy(), "office", 50), [employee])
    == "Ana time_records 1..7 50.00, leaves 0.00"
}
