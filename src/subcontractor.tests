import json
import ./employee { Employee }
import ./ledger { Part, charged, excluded }
import ./other_pay { OtherPay }
import ./outcomes { audit_of, with_ledger }
import ./samples { certificate, date, dates, day, days, owners_policy, plain_policy, with_minimum }
import ./wage { Overtime, Wage }

// Places one invoice under a policy for 2026.
fn parts(
  period: Period,
  amount: Amount,
  certificates: [Certificate],
  materials: Amount = 0,
  minimum: Percent = 0,
) -> List<Part> {
  riggers = Subcontractor { name: "Riggers", class: "rope", invoices: [], certificates }
  policy = Policy { ..plain_policy(), minimum_labor_percent: minimum }
  riggers.place(Invoice { number: "1", period, amount, materials }, policy).parts
}

fn charged_for(amount: Amount, gaps: [Period]) -> Part {
  charged(amount, "rope", :uninsured_days, gaps)
}

test "with no certificate, all of an invoice is charged" {
  expect parts(days(1, 10), 1000, []) == [charged_for(1000, [days(1, 10)])]
}

test "a certificate covers its first and last days" {
  expect parts(days(1, 10), 1000, [certificate(days(1, 10))]) == [excluded(1000, :insured)]
  expect parts(days(1, 10), 1000, [certificate(days(2, 9))])
    == [charged_for(200, [days(1, 1), days(10, 10)]), excluded(800, :insured)]
}

test "a day under two certificates counts once" {
  expect parts(days(1, 10), 1000, [certificate(days(3, 7)), certificate(days(1, 5))])
    == [charged_for(300, [days(8, 10)]), excluded(700, :insured)]
}

test "only workers' compensation counts" {
  other = Certificate { coverage: each(:general_liability, :other), period: days(1, 365) }
  expect parts(days(1, 10), 1000, [other]) == [charged_for(1000, [days(1, 10)])]
}

test "cover stops on the day that it's canceled from" {
  canceled = Certificate { ..certificate(days(1, 365)), canceled_from: day(8) }
  expect parts(days(1, 10), 1000, [canceled])
    == [charged_for(300, [days(8, 10)]), excluded(700, :insured)]
}

test "a cancellation before the first day leaves no cover, and one after the last adds none" {
  early = Certificate {
    ..certificate(days(1, 10)),
    canceled_from: each(date("0000-01-01"), day(1)),
  }

  late = Certificate { ..certificate(days(1, 5)), canceled_from: date("9999-12-31") }
  expect parts(days(1, 10), 1000, [early, late])
    == [charged_for(500, [days(6, 10)]), excluded(500, :insured)]
}

test "days outside the policy period are left out" {
  expect parts(days(361, 370), 1000, [])
    == [charged_for(500, [days(361, 365)]), excluded(500, :outside_policy)]
  expect parts(dates("9999-01-01", "9999-12-31"), 1000, []) == [excluded(1000, :outside_policy)]
}

test "an odd cent is never charged, nor called insured when no day was" {
  expect parts(days(1, 3), 1, [certificate(days(1, 1))])
    == [charged_for(0.66, [days(2, 3)]), excluded(0.34, :insured)]
  expect parts(days(0, 2), 1, [])
    == [charged_for(0.66, [days(1, 2)]), excluded(0.34, :outside_policy)]
}

test "materials are excluded, and the rest is charged" {
  expect parts(days(1, 10), 1000, [], materials: 300)
    == [charged_for(700, [days(1, 10)]), excluded(300, :materials)]
  expect parts(days(1, 10), 1000, [], materials: 1000) == [excluded(1000, :materials)]
}

test "only the labor is shared by days, and materials are the last part" {
  expect parts(days(-1, 8), 1000, [certificate(days(1, 3))], materials: 300) == [
    charged_for(350, [days(4, 8)]),
    excluded(210, :insured),
    excluded(140, :outside_policy),
    excluded(300, :materials),
  ]
}

test "materials are listed as that, even if no day is charged" {
  expect parts(days(1, 10), 1000, [certificate(days(1, 10))], materials: 300)
    == [excluded(700, :insured), excluded(300, :materials)]
  expect parts(days(366, 375), 1000, [], materials: 300)
    == [excluded(700, :outside_policy), excluded(300, :materials)]
}

test "materials are excluded only as far as the minimum for labor allows" {
  expect parts(days(1, 10), 1000, [], materials: each(500, 500.01, 800, 1000), minimum: 50)
    == [charged_for(500, [days(1, 10)]), excluded(500, :materials)]
  expect parts(days(1, 10), 1000, [], materials: 499.99, minimum: 50)
    == [charged_for(500.01, [days(1, 10)]), excluded(499.99, :materials)]
  expect parts(days(1, 10), 1000, [], materials: 800, minimum: 100)
    == [charged_for(1000, [days(1, 10)])]
}

test "the minimum is rounded up to a cent, even on the largest amount" {
  expect parts(days(1, 1), 1, [], materials: 1, minimum: 0.01)
    == [charged_for(0.01, [days(1, 1)]), excluded(0.99, :materials)]

  most = Amount.units(Int.max_value())
  expect parts(days(1, 1), most, [], materials: most, minimum: 50) == [
    charged_for(46_116_860_184_273_879.04, [days(1, 1)]),
    excluded(46_116_860_184_273_879.03, :materials),
  ]
}

test "the minimum never brings back a covered day" {
  expect parts(days(1, 10), 1000, [certificate(days(1, 10))], materials: 800, minimum: 50)
    == [excluded(500, :insured), excluded(500, :materials)]
  expect parts(days(1, 10), 1000, [certificate(days(1, 5))], materials: 800, minimum: 50)
    == [charged_for(250, [days(6, 10)]), excluded(250, :insured), excluded(500, :materials)]
}

test "the minimum never brings back a day outside the policy" {
  expect parts(days(366, 375), 1000, [], materials: 800, minimum: 50)
    == [excluded(500, :outside_policy), excluded(500, :materials)]
  expect parts(days(361, 370), 1000, [], materials: 800, minimum: 50) == [
    charged_for(250, [days(361, 365)]),
    excluded(250, :outside_policy),
    excluded(500, :materials),
  ]
}

test "an invoice can be in four parts" {
  granite = Subcontractor {
    name: "Granite",
    class: "rope",
    invoices: [Invoice { number: "G-9", period: days(356, 375), amount: 10_000, materials: 8000 }],
    certificates: [certificate(days(358, 361))],
  }

  policy = Policy { ..owners_policy(), minimum_labor_percent: 50 }
  expect with_ledger(policy, [], [granite]) == """
    Premium audit for 2026-01-01 to 2026-12-31

    Pay
      rope: Rope                                             1,500.00
      Excluded: earned outside the policy period             2,500.00
      Excluded: covered by the subcontractor's certificate   1,000.00
      Excluded: materials                                    5,000.00
      Total                                                 10,000.00

    Premium
      rope: 1,500.00 at 18.5 per 100   277.50
      Audited premium                  277.50
      Estimated premium, already paid  500.00
      Refund                           222.50

    Missing documents
      Granite: a workers' compensation certificate, which could save 277.50
        2026-12-22 to 2026-12-23
        2026-12-28 to 2026-12-31
      With all of these, the premium could fall to 0.00.

    Ledger
      Granite, invoice G-9, 2026-12-22 to 2027-01-10  10,000.00
                                                       1,500.00  rope: no valid certificate for 2026-12-22 to 2026-12-23, 2026-12-28 to 2026-12-31
                                                       1,000.00  excluded: covered by the subcontractor's certificate
                                                       2,500.00  excluded: earned outside the policy period
                                                       5,000.00  excluded: materials

    """
}

// One invoice for a week in June, with no certificate.
fn granite(amount: Amount, materials: Amount) -> Subcontractor {
  invoice = Invoice { number: "G-1", period: days(152, 158), amount, materials }
  Subcontractor { name: "Granite", class: "rope", invoices: [invoice] }
}

fn with_minimum_labor(minimum_labor_percent: Percent) -> Policy {
  Policy { ..owners_policy(), minimum_labor_percent }
}

test "materials come off an invoice" {
  expect with_ledger(owners_policy(), [], [granite(10_000, 3000)]) == """
    Premium audit for 2026-01-01 to 2026-12-31

    Pay
      rope: Rope            7,000.00
      Excluded: materials   3,000.00
      Total                10,000.00

    Premium
      rope: 7,000.00 at 18.5 per 100   1,295.00
      Audited premium                  1,295.00
      Estimated premium, already paid    500.00
      Extra premium due                  795.00

    Missing documents
      Granite: a workers' compensation certificate, which could save 1,295.00
        2026-06-01 to 2026-06-07
      With all of these, the premium could fall to 0.00.

    Ledger
      Granite, invoice G-1, 2026-06-01 to 2026-06-07  10,000.00
                                                       7,000.00  rope: no valid certificate for 2026-06-01 to 2026-06-07
                                                       3,000.00  excluded: materials

    """
}

test "each invoice is held to the minimum by itself" {
  var subcontractor = granite(10_000, 8000)
  subcontractor.invoices.append([
    Invoice { number: "G-2", period: days(182, 191), amount: 4000, materials: 1000 },
    Invoice { number: "G-3", period: days(257, 261), amount: 600 },
  ])

  expect with_ledger(with_minimum_labor(50), [], [subcontractor]) == """
    Premium audit for 2026-01-01 to 2026-12-31

    Pay
      rope: Rope            8,600.00
      Excluded: materials   6,000.00
      Total                14,600.00

    Premium
      rope: 8,600.00 at 18.5 per 100   1,591.00
      Audited premium                  1,591.00
      Estimated premium, already paid    500.00
      Extra premium due                1,091.00

    Missing documents
      Granite: a workers' compensation certificate, which could save 1,591.00
        2026-06-01 to 2026-06-07
        2026-07-01 to 2026-07-10
        2026-09-14 to 2026-09-18
      With all of these, the premium could fall to 0.00.

    Ledger
      Granite, invoice G-1, 2026-06-01 to 2026-06-07  10,000.00
                                                       5,000.00  rope: no valid certificate for 2026-06-01 to 2026-06-07
                                                       5,000.00  excluded: materials
      Granite, invoice G-2, 2026-07-01 to 2026-07-10   4,000.00
                                                       3,000.00  rope: no valid certificate for 2026-07-01 to 2026-07-10
                                                       1,000.00  excluded: materials
      Granite, invoice G-3, 2026-09-14 to 2026-09-18     600.00
                                                         600.00  rope: no valid certificate for 2026-09-14 to 2026-09-18

    """
}

test "a minimum with decimals is rounded up" {
  expect with_ledger(with_minimum_labor(33.33), [], [granite(1000.01, 1000.01)]) == """
    Premium audit for 2026-01-01 to 2026-12-31

    Pay
      rope: Rope             333.31
      Excluded: materials    666.70
      Total                1,000.01

    Premium
      rope: 333.31 at 18.5 per 100      61.66
      Audited premium                   61.66
      Estimated premium, already paid  500.00
      Refund                           438.34

    Missing documents
      Granite: a workers' compensation certificate, which could save 61.66
        2026-06-01 to 2026-06-07
      With all of these, the premium could fall to 0.00.

    Ledger
      Granite, invoice G-1, 2026-06-01 to 2026-06-07  1,000.01
                                                        333.31  rope: no valid certificate for 2026-06-01 to 2026-06-07
                                                        666.70  excluded: materials

    """
}

test "an invoice that's all materials doesn't bring in its class's minimum premium" {
  policy = Policy { ..with_minimum(owners_policy(), "rope", 1500), minimum: 100 }
  expect with_ledger(policy, [], [granite(2400, 2400)]) == """
    Premium audit for 2026-01-01 to 2026-12-31

    Pay
      Excluded: materials  2,400.00
      Total                2,400.00

    Premium
      To reach the minimum of 100.00   100.00
      Audited premium                  100.00
      Estimated premium, already paid  500.00
      Refund                           400.00

    Ledger
      Granite, invoice G-1, 2026-06-01 to 2026-06-07  2,400.00
                                                      2,400.00  excluded: materials

    """
}

test "the statement lists materials after the other exclusions" {
  employee = Employee {
    name: "Ana",
    classes: Set.of(["office"]),
    wages: [
      Wage {
        period: days(1, 365),
        regular: 40_000,
        overtime: [Overtime { pay: 900, multiplier: 1.5 }],
      },
    ],
    other_pay: [OtherPay { kind: :expenses, period: days(152, 158), amount: 250, receipts: 250 }],
  }

  expect with_ledger(with_minimum_labor(50), [employee], [granite(3000, 1500)]) == """
    Premium audit for 2026-01-01 to 2026-12-31

    Pay
      rope: Rope                         1,500.00
      office: Office                    40,600.00
      Excluded: overtime premium           300.00
      Excluded: expenses with receipts     250.00
      Excluded: materials                1,500.00
      Total                             44,150.00

    Premium
      rope: 1,500.00 at 18.5 per 100     277.50
      office: 40,600.00 at 0.35 per 100  142.10
      Audited premium                    419.60
      Estimated premium, already paid    500.00
      Refund                              80.40

    Missing documents
      Granite: a workers' compensation certificate, which could save 277.50
        2026-06-01 to 2026-06-07
      With all of these, the premium could fall to 142.10.

    Ledger
      Ana, wages, 2026-01-01 to 2026-12-31            40,900.00
                                                      40,600.00  office: the employee's only class
                                                         300.00  excluded: overtime premium
      Ana, expenses, 2026-06-01 to 2026-06-07            250.00
                                                         250.00  excluded: expenses with receipts
      Granite, invoice G-1, 2026-06-01 to 2026-06-07   3,000.00
                                                       1,500.00  rope: no valid certificate for 2026-06-01 to 2026-06-07
                                                       1,500.00  excluded: materials

    """
}

test "materials in the JSON" {
  expect json.encode(audit_of(with_minimum_labor(90), [], [granite(2000, 700)]))
    == [
      `{"balance":{"refund":167.00},"premium":{"classes":[{"class":"rope","pay":1800.00,`,
      `"premium":333.00},{"class":"office","pay":0.00,"premium":0.00}],`,
      `"before_discounts":333.00,"discounts":[],"minimum":0.00,"added_for_minimum":0.00,`,
      `"total":333.00},"missing":{"documents":[{"payee":"Granite","document":"certificate",`,
      `"periods":[{"first":"2026-06-01","last":"2026-06-07"}],"saving":333.00}],`,
      `"premium_with_all":0.00},"totals":{"pay":2000.00,"by_class":{"rope":1800.00},`,
      `"excluded":{"materials":200.00}},"ledger":[{"payee":"Granite","invoice":"G-1",`,
      `"period":{"first":"2026-06-01","last":"2026-06-07"},"pay":2000.00,`,
      `"parts":[{"amount":1800.00,"placement":{"charged":{"class":"rope",`,
      `"basis":"uninsured_days","days":[{"first":"2026-06-01","last":"2026-06-07"}]}}},`,
      `{"amount":200.00,"placement":{"excluded":"materials"}}]}]}`,
    ].join("")
}
