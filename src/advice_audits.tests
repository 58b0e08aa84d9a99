// Whole audits in which some documents would do harm, as the owner wrote them out.
import json
import ./audit
import ./employee { Employee }
import ./money { Amount }
import ./outcomes { audit_of }
import ./policy { Policy, RiskClass }
import ./report
import ./samples { ana, days, owners_policy, shifts, uninsured, week, worked }
import ./wage { Wage }

// Her hours paid would move her wages off the ropes, and into a class with a minimum.
fn in_the_yard() -> Employee {
  ana([week(152, 2000)], [worked(152, "yard", 8)], ["rope", "yard"])
}

fn with_yard(minimum: Amount) -> Policy {
  var policy = owners_policy()
  policy.classes["yard"] = RiskClass { name: "Yard", rate: 5, minimum }
  policy
}

test "the statement and the JSON say when sending every document would cost more" {
  riggers = ["Granite", "Summit"].map(name => uninsured(name, "rope", 5000, days(152, 161)))
  result = audit_of(with_yard(1500), [in_the_yard()], riggers)
  expect report.statement(with_yard(1500), result) == """
    Premium audit for 2026-01-01 to 2026-12-31

    Pay
      rope: Rope  12,000.00
      Total       12,000.00

    Premium
      rope: 12,000.00 at 18.5 per 100  2,220.00
      Audited premium                  2,220.00
      Estimated premium, already paid    500.00
      Extra premium due                1,720.00

    Missing documents
      Granite: a workers' compensation certificate, which could save 925.00
        2026-06-01 to 2026-06-10
      Summit: a workers' compensation certificate, which could save 925.00
        2026-06-01 to 2026-06-10
      Ana: the hours paid, which could save 270.00
        2026-06-01 to 2026-06-07
      With the first of these alone, the premium could fall to 1,295.00.
      Sending them all would cost more.

    """
  expect json.encode(result).contains(`"premium_with_all":1295.00,"first_alone":true},`)
  expect json.decode_strict<audit.Audit>(json.encode(result)) == result
}

test "the JSON says when the figure is the first document's alone" {
  granite = uninsured("Granite", "rope", 4000, days(152, 161))
  expect json.encode(audit_of(with_yard(1000), [in_the_yard()], [granite]))
    == [
      `{"balance":{"extra_premium":610.00},"premium":{"classes":[{"class":"rope","pay":6000.00,`,
      `"premium":1110.00},{"class":"office","pay":0.00,"premium":0.00},{"class":"yard",`,
      `"pay":0.00,"premium":0.00}],"before_discounts":1110.00,"discounts":[],"minimum":0.00,`,
      `"added_for_minimum":0.00,"total":1110.00},"missing":{"documents":[{"payee":"Granite",`,
      `"document":"certificate","periods":[{"first":"2026-06-01","last":"2026-06-10"}],`,
      `"saving":740.00},{"payee":"Ana","document":"hours_paid",`,
      `"periods":[{"first":"2026-06-01","last":"2026-06-07"}],"saving":110.00}],`,
      `"premium_with_all":370.00,"first_alone":true},"totals":{"pay":6000.00,`,
      `"by_class":{"rope":6000.00},"excluded":{}},"ledger":[{"payee":"Ana",`,
      `"period":{"first":"2026-06-01","last":"2026-06-07"},"pay":2000.00,`,
      `"parts":[{"amount":2000.00,"placement":{"charged":{"class":"rope",`,
      `"basis":"unstated_hours","days":[{"first":"2026-06-01","last":"2026-06-07"}]}}}]},`,
      `{"payee":"Granite","invoice":"1","period":{"first":"2026-06-01","last":"2026-06-10"},`,
      `"pay":4000.00,"parts":[{"amount":4000.00,"placement":{"charged":{"class":"rope",`,
      `"basis":"uninsured_days","days":[{"first":"2026-06-01","last":"2026-06-10"}]}}}]}]}`,
    ].join("")
}

test "a pay period across the policy's end doesn't hide the hours paid for a week in June" {
  wages = [week(152, 2000), Wage { period: days(362, 375), regular: 1600 }]
  time_records = shifts(152, 153, "office") + shifts(154, 156, "rope") + shifts(362, 365, "rope")
  result = audit_of(owners_policy(), [ana(wages, time_records)])
  expect report.statement(owners_policy(), result) == """
    Premium audit for 2026-01-01 to 2026-12-31

    Pay
      rope: Rope                                  2,457.14
      Excluded: earned outside the policy period  1,142.86
      Total                                       3,600.00

    Premium
      rope: 2,457.14 at 18.5 per 100   454.57
      Audited premium                  454.57
      Estimated premium, already paid  500.00
      Refund                            45.43

    Missing documents
      Ana: the hours paid, which could save 145.20
        2026-06-01 to 2026-06-07
      With all of these, the premium could fall to 309.37.

    """
  expect json.encode(result).contains(`"premium_with_all":309.37},`)
}
