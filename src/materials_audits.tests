// Whole audits with materials, exactly as the owner wrote them out.
import json
import ./employee { Employee }
import ./money { Amount, Percent }
import ./other_pay { OtherPay }
import ./outcomes { audit_of, with_ledger }
import ./policy { Policy }
import ./samples { days, owners_policy, with_minimum }
import ./subcontractor { Invoice, Subcontractor }
import ./wage { Overtime, Wage }

// One invoice for a week in June, with no certificate.
fn granite(amount: Amount, materials: Amount) -> Subcontractor {
  invoice = Invoice { number: "G-1", period: days(152, 158), amount, materials }
  Subcontractor { name: "Granite", class: "rope", invoices: [invoice] }
}

fn with_minimum_labor(minimum_labor_percent: Percent) -> Policy {
  Policy { ..owners_policy(), minimum_labor_percent }
}

test "materials come off an invoice" {
  expect with_ledger(owners_policy(), [], [granite(10_000, 3000)]) == """
    Premium audit for 2026-01-01 to 2026-12-31

    Pay
      rope: Rope            7,000.00
      Excluded: materials   3,000.00
      Total                10,000.00

    Premium
      rope: 7,000.00 at 18.5 per 100   1,295.00
      Audited premium                  1,295.00
      Estimated premium, already paid    500.00
      Extra premium due                  795.00

    Missing documents
      Granite: a workers' compensation certificate, which could save 1,295.00
        2026-06-01 to 2026-06-07
      With all of these, the premium could fall to 0.00.

    Ledger
      Granite, invoice G-1, 2026-06-01 to 2026-06-07  10,000.00
                                                       7,000.00  rope: no valid certificate for 2026-06-01 to 2026-06-07
                                                       3,000.00  excluded: materials

    """
}

test "each invoice is held to the minimum by itself" {
  var subcontractor = granite(10_000, 8000)
  subcontractor.invoices.append([
    Invoice { number: "G-2", period: days(182, 191), amount: 4000, materials: 1000 },
    Invoice { number: "G-3", period: days(257, 261), amount: 600 },
  ])

  expect with_ledger(with_minimum_labor(50), [], [subcontractor]) == """
    Premium audit for 2026-01-01 to 2026-12-31

    Pay
      rope: Rope            8,600.00
      Excluded: materials   6,000.00
      Total                14,600.00

    Premium
      rope: 8,600.00 at 18.5 per 100   1,591.00
      Audited premium                  1,591.00
      Estimated premium, already paid    500.00
      Extra premium due                1,091.00

    Missing documents
      Granite: a workers' compensation certificate, which could save 1,591.00
        2026-06-01 to 2026-06-07
        2026-07-01 to 2026-07-10
        2026-09-14 to 2026-09-18
      With all of these, the premium could fall to 0.00.

    Ledger
      Granite, invoice G-1, 2026-06-01 to 2026-06-07  10,000.00
                                                       5,000.00  rope: no valid certificate for 2026-06-01 to 2026-06-07
                                                       5,000.00  excluded: materials
      Granite, invoice G-2, 2026-07-01 to 2026-07-10   4,000.00
                                                       3,000.00  rope: no valid certificate for 2026-07-01 to 2026-07-10
                                                       1,000.00  excluded: materials
      Granite, invoice G-3, 2026-09-14 to 2026-09-18     600.00
                                                         600.00  rope: no valid certificate for 2026-09-14 to 2026-09-18

    """
}

test "a minimum with decimals is rounded up" {
  expect with_ledger(with_minimum_labor(33.33), [], [granite(1000.01, 1000.01)]) == """
    Premium audit for 2026-01-01 to 2026-12-31

    Pay
      rope: Rope             333.31
      Excluded: materials    666.70
      Total                1,000.01

    Premium
      rope: 333.31 at 18.5 per 100      61.66
      Audited premium                   61.66
      Estimated premium, already paid  500.00
      Refund                           438.34

    Missing documents
      Granite: a workers' compensation certificate, which could save 61.66
        2026-06-01 to 2026-06-07
      With all of these, the premium could fall to 0.00.

    Ledger
      Granite, invoice G-1, 2026-06-01 to 2026-06-07  1,000.01
                                                        333.31  rope: no valid certificate for 2026-06-01 to 2026-06-07
                                                        666.70  excluded: materials

    """
}

test "an invoice that's all materials doesn't bring in its class's minimum premium" {
  policy = Policy { ..with_minimum(owners_policy(), "rope", 1500), minimum: 100 }
  expect with_ledger(policy, [], [granite(2400, 2400)]) == """
    Premium audit for 2026-01-01 to 2026-12-31

    Pay
      Excluded: materials  2,400.00
      Total                2,400.00

    Premium
      To reach the minimum of 100.00   100.00
      Audited premium                  100.00
      Estimated premium, already paid  500.00
      Refund                           400.00

    Ledger
      Granite, invoice G-1, 2026-06-01 to 2026-06-07  2,400.00
                                                      2,400.00  excluded: materials

    """
}

test "the statement lists materials after the other exclusions" {
  employee = Employee {
    name: "Ana",
    classes: Set.of(["office"]),
    wages: [
      Wage {
        period: days(1, 365),
        regular: 40_000,
        overtime: [Overtime { pay: 900, multiplier: 1.5 }],
      },
    ],
    other_pay: [OtherPay { kind: :expenses, period: days(152, 158), amount: 250, receipts: 250 }],
  }

  expect with_ledger(with_minimum_labor(50), [employee], [granite(3000, 1500)]) == """
    Premium audit for 2026-01-01 to 2026-12-31

    Pay
      rope: Rope                         1,500.00
      office: Office                    40,600.00
      Excluded: overtime premium           300.00
      Excluded: expenses with receipts     250.00
      Excluded: materials                1,500.00
      Total                             44,150.00

    Premium
      rope: 1,500.00 at 18.5 per 100     277.50
      office: 40,600.00 at 0.35 per 100  142.10
      Audited premium                    419.60
      Estimated premium, already paid    500.00
      Refund                              80.40

    Missing documents
      Granite: a workers' compensation certificate, which could save 277.50
        2026-06-01 to 2026-06-07
      With all of these, the premium could fall to 142.10.

    Ledger
      Ana, wages, 2026-01-01 to 2026-12-31            40,900.00
                                                      40,600.00  office: the employee's only class
                                                         300.00  excluded: overtime premium
      Ana, expenses, 2026-06-01 to 2026-06-07            250.00
                                                         250.00  excluded: expenses with receipts
      Granite, invoice G-1, 2026-06-01 to 2026-06-07   3,000.00
                                                       1,500.00  rope: no valid certificate for 2026-06-01 to 2026-06-07
                                                       1,500.00  excluded: materials

    """
}

test "materials in the JSON" {
  expect json.encode(audit_of(with_minimum_labor(90), [], [granite(2000, 700)]))
    == [
      `{"balance":{"refund":167.00},"premium":{"classes":[{"class":"rope","pay":1800.00,`,
      `"premium":333.00},{"class":"office","pay":0.00,"premium":0.00}],`,
      `"before_discounts":333.00,"discounts":[],"minimum":0.00,"added_for_minimum":0.00,`,
      `"total":333.00},"missing":{"documents":[{"payee":"Granite","document":"certificate",`,
      `"periods":[{"first":"2026-06-01","last":"2026-06-07"}],"saving":333.00}],`,
      `"premium_with_all":0.00},"totals":{"pay":2000.00,"by_class":{"rope":1800.00},`,
      `"excluded":{"materials":200.00}},"ledger":[{"payee":"Granite","invoice":"G-1",`,
      `"period":{"first":"2026-06-01","last":"2026-06-07"},"pay":2000.00,`,
      `"parts":[{"amount":1800.00,"placement":{"charged":{"class":"rope",`,
      `"basis":"uninsured_days","days":[{"first":"2026-06-01","last":"2026-06-07"}]}}},`,
      `{"amount":200.00,"placement":{"excluded":"materials"}}]}]}`,
    ].join("")
}
