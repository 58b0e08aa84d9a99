// Which of the documents that are lacking get listed, in what order, and the figure for them all.
import ./audit
import ./employee { Employee }
import ./outcomes { advice, audit_of, statement_of }
import ./policy { Credit, Rate, RiskClass }
import ./report
import ./samples {
  ana, climber, days, expenses, inspector, owners_policy, plain_policy, shifts, undocumented,
  uninsured, unrecorded, week, with_minimum, with_other_pay, worked,
}
import ./subcontractor { Subcontractor }
import ./wage { Overtime, Wage }

test "documents are listed by what they'd save" {
  expect advice(plain_policy(), [undocumented()], [uninsured("A", "rope", 500)])
    == "Ana time_records 1..7 253.50, A certificate 1..10 100.00, "
      + "Ana overtime_rates 1..7 20.00, leaves 6.00"
}

test "a saving is after discounts" {
  policy = Policy { ..plain_policy(), credits: [Credit { name: "Safety", percent: 10 }] }
  expect advice(policy, [], [uninsured("A", "rope", 500)])
    == "A certificate 1..10 90.00, leaves 0.00"
}

test "a saving stops at the policy's minimum, and nothing is asked for there" {
  subcontractors = [uninsured("A", "rope", 500)]
  expect advice(Policy { ..plain_policy(), minimum: 70 }, [], subcontractors)
    == "A certificate 1..10 30.00, leaves 70.00"
  expect advice(Policy { ..plain_policy(), minimum: 400 }, [undocumented()], subcontractors)
    == "leaves 400.00"
}

test "overtime rates aren't asked for if the policy doesn't exclude the premium" {
  policy = Policy { ..plain_policy(), excludes_overtime_premium: false }
  expect advice(policy, [undocumented()]) == "Ana time_records 1..7 253.50, leaves 6.50"
}

test "time records aren't asked for if every class costs the same" {
  var policy = plain_policy()
  for class in ["ground", "office"] { policy.classes[class].rate = 20 }
  expect advice(policy, [undocumented()]) == "Ana overtime_rates 1..7 20.00, leaves 240.00"
}

test "documents that only help together are all asked for" {
  subcontractors = [uninsured("A", "rope", 100), uninsured("B", "rope", 100)]
  expect advice(with_minimum(plain_policy(), "rope", 900), [], subcontractors)
    == "A certificate 1..10 0.00, B certificate 1..10 0.00, leaves 0.00"
}

test "a document that adds nothing to the others isn't asked for" {
  policy = Policy { ..with_minimum(plain_policy(), "rope", 900), minimum: 60 }
  subcontractors = [
    uninsured("A", "rope", 100),
    uninsured("B", "ground", 1000),
    uninsured("C", "ground", 1000),
  ]
  expect advice(policy, [], subcontractors)
    == "A certificate 1..10 800.00, C certificate 1..10 0.00, leaves 60.00"
}

// By themselves, her records would round the premium up from 0.01 to 0.02.
test "a cent of rounding doesn't hide documents that help together" {
  employee = unrecorded("Ana", ["rope", "ground"], 0.03)
  subcontractors = [uninsured("A", "rope", 0.03), uninsured("B", "ground", 0.07)]
  expect advice(plain_policy(), [employee], subcontractors)
    == "Ana time_records 1..7 0.00, A certificate 1..10 0.00, B certificate 1..10 0.00, leaves 0.00"
}

fn with_one_rate(rate: Rate) -> Policy {
  var policy = plain_policy()
  for class in ["rope", "ground", "office"] { policy.classes[class].rate = rate }
  policy
}

// Ana's time records would only undo a cent of rounding that Bo's or Cy's brought in.
test "a document isn't asked for if it only helps along with one that isn't" {
  var employees: List<Employee> = [
    unrecorded("Ana", ["office", "ground"], 0),
    unrecorded("Bo", ["ground", "rope"], 0.01),
    unrecorded("Cy", ["office", "ground"], 18.74),
  ]

  employees[0].wages[0].overtime.push(Overtime { pay: 0.16 })
  expect advice(with_one_rate(123.45), employees) == "Ana overtime_rates 1..7 0.06, leaves 23.28"
}

// The premium is 0.03 with neither's records or with both, and 0.02 with just one's.
test "savings that are only rounding and cancel out still promise the lower premium" {
  employees = [
    unrecorded("Ana", ["rope", "office"], 0.01),
    unrecorded("Bo", ["rope", "office"], 0.01),
    unrecorded("Cy", ["rope"], 0.01),
    unrecorded("Di", ["office"], 0.01),
  ]

  expect advice(with_one_rate(50), employees)
    == "Ana time_records 1..7 0.01, Bo time_records 1..7 0.01, leaves 0.02"
  expect not promises_all(with_one_rate(50), employees)
}

fn promises_all(
  policy: Policy,
  employees: [Employee],
  subcontractors: [Subcontractor] = [],
) -> Bool {
  statement_of(policy, employees, subcontractors).contains("With all of these")
}

// Ana's records reach the policy's minimum in the office. On the ground they'd need B's
// certificate.
test "the documents listed aren't said to cost more for the lack of one that isn't listed" {
  var policy = Policy { ..with_minimum(plain_policy(), "office", 100), minimum: 500 }
  employees = [unrecorded("Ana", ["rope", "ground", "office"], 10_000.09)]
  subcontractors = [uninsured("A", "rope", 100), uninsured("B", "ground", 0.09)]
  expect advice(policy, employees, subcontractors)
    == "Ana time_records 1..7 1520.02, A certificate 1..10 20.00, leaves 500.00"
  expect promises_all(policy, employees, subcontractors)

  policy.classes["rope"].minimum = 3000
  expect advice(policy, employees, [uninsured("B", "ground", 1000)])
    == "Ana time_records 1..7 2500.00, leaves 500.00"
  expect promises_all(policy, employees, [uninsured("B", "ground", 1000)])
}

// Her records would leave the premium at 0.02 in her lowest class, which is ground.
test "one document that saves only by the luck of an odd cent isn't said to cost more" {
  employees = [
    unrecorded("Ana", ["rope", "ground", "office"], 0.01),
    unrecorded("Bo", ["office"], 0.01),
  ]

  expect advice(with_one_rate(50), employees) == "Ana time_records 1..7 0.01, leaves 0.01"
  expect promises_all(with_one_rate(50), employees)
}

test "receipts aren't asked for at the minimum, unless they help along with others" {
  employee = inspector([week(1, 1000, hours: 8)])
  var policy = plain_policy()
  policy.classes["rope"].minimum = 900
  expect advice(policy, [with_other_pay(employee, [expenses(8, 9, 100)])])
    == "Ana time_records 1..7 0.00, Ana receipts 8..9 0.00, leaves 5.00"
  expect advice(policy, [with_other_pay(climber(), [expenses(8, 9, 100)])]) == "leaves 900.00"
}

test "in a tie, receipts follow overtime rates" {
  employee = inspector(
    [Wage { ..week(1, 700, hours: 8), overtime: [Overtime { pay: 300 }] }],
    [worked(1, "rope", 8)],
  )
  expect advice(plain_policy(), [with_other_pay(employee, [expenses(1, 7, 100)])])
    == "Ana overtime_rates 1..7 20.00, Ana receipts 1..7 20.00, leaves 180.00"
}

test "expenses that both time records and receipts would lower are only saved once" {
  expect advice(plain_policy(), [
    with_other_pay(inspector([week(1, 1000, hours: 8)]), [expenses(1, 7, 1000)]),
  ]) == "Ana time_records 1..7 390.00, Ana receipts 1..7 200.00, leaves 5.00"
}

// The hours paid move the expenses to the office, but bring all of the wage inside the policy.
test "the final figure is the receipts' alone if they undo what the hours paid would save" {
  wage = week(-5, 700)
  employee = inspector([wage], [worked(1, "rope", 4), worked(1, "office", 4)])
  expect advice(plain_policy(), [with_other_pay(employee, [expenses(1, 1, 1000)])])
    == "Ana receipts 1..1 200.00, Ana hours_paid -5..1 45.75, leaves 20.00"
}

// Her hours paid would move her wages off the ropes, and into a class with a minimum.
fn in_the_yard() -> Employee {
  ana([week(152, 2000)], [worked(152, "yard", 8)], ["rope", "yard"])
}

fn with_yard(minimum: Amount) -> Policy {
  var policy = owners_policy()
  policy.classes["yard"] = RiskClass { name: "Yard", rate: 5, minimum }
  policy
}

test "the statement and the JSON say when sending every document would cost more" {
  riggers = ["Granite", "Summit"].map(name => uninsured(name, "rope", 5000, days(152, 161)))
  result = audit_of(with_yard(1500), [in_the_yard()], riggers)
  expect report.statement(with_yard(1500), result) == """
    Premium audit for 2026-01-01 to 2026-12-31

    Pay
      rope: Rope  12,000.00
      Total       12,000.00

    Premium
      rope: 12,000.00 at 18.5 per 100  2,220.00
      Audited premium                  2,220.00
      Estimated premium, already paid    500.00
      Extra premium due                1,720.00

    Missing documents
      Granite: a workers' compensation certificate, which could save 925.00
        2026-06-01 to 2026-06-10
      Summit: a workers' compensation certificate, which could save 925.00
        2026-06-01 to 2026-06-10
      Ana: the hours paid, which could save 270.00
        2026-06-01 to 2026-06-07
      With the first of these alone, the premium could fall to 1,295.00.
      Sending them all would cost more.

    """
  expect json.encode(result).contains(`"premium_with_all":1295.00,"first_alone":true},`)
  expect json.decode_strict<audit.Audit>(json.encode(result)) == result
}

test "the JSON says when the figure is the first document's alone" {
  granite = uninsured("Granite", "rope", 4000, days(152, 161))
  expect json.encode(audit_of(with_yard(1000), [in_the_yard()], [granite]))
    == [
      `{"balance":{"extra_premium":610.00},"premium":{"classes":[{"class":"rope","pay":6000.00,`,
      `"premium":1110.00},{"class":"office","pay":0.00,"premium":0.00},{"class":"yard",`,
      `"pay":0.00,"premium":0.00}],"before_discounts":1110.00,"discounts":[],"minimum":0.00,`,
      `"added_for_minimum":0.00,"total":1110.00},"missing":{"documents":[{"payee":"Granite",`,
      `"document":"certificate","periods":[{"first":"2026-06-01","last":"2026-06-10"}],`,
      `"saving":740.00},{"payee":"Ana","document":"hours_paid",`,
      `"periods":[{"first":"2026-06-01","last":"2026-06-07"}],"saving":110.00}],`,
      `"premium_with_all":370.00,"first_alone":true},"totals":{"pay":6000.00,`,
      `"by_class":{"rope":6000.00},"excluded":{}},"ledger":[{"payee":"Ana",`,
      `"period":{"first":"2026-06-01","last":"2026-06-07"},"pay":2000.00,`,
      `"parts":[{"amount":2000.00,"placement":{"charged":{"class":"rope",`,
      `"basis":"unstated_hours","days":[{"first":"2026-06-01","last":"2026-06-07"}]}}}]},`,
      `{"payee":"Granite","invoice":"1","period":{"first":"2026-06-01","last":"2026-06-10"},`,
      `"pay":4000.00,"parts":[{"amount":4000.00,"placement":{"charged":{"class":"rope",`,
      `"basis":"uninsured_days","days":[{"first":"2026-06-01","last":"2026-06-10"}]}}}]}]}`,
    ].join("")
}

test "one employee's equal savings are time records, the hours paid, and then overtime rates" {
  with_overtime = Wage { ..week(1), hours: 8, overtime: [Overtime { pay: 3000 }] }
  employee = ana([with_overtime, week(8), week(15)], shifts(1, 1, "rope") + shifts(8, 12, "office"))
  expect advice(Policy { ..owners_policy(), minimum: 1400 }, [employee])
    == "Ana time_records 15..21 43.00, Ana hours_paid 8..14 43.00, Ana overtime_rates 1..7 43.00, "
      + "leaves 1400.00"
}

test "the final figure is one document's if the hours paid bring in a minimum above that" {
  employees = [ana([week(1)], shifts(1, 5, "office"))]
  expect advice(with_minimum(owners_policy(), "office", 950), employees, [
    uninsured("A", "rope", 4000),
  ]) == "A certificate 1..10 740.00, Ana hours_paid 1..7 86.00, leaves 296.00"
}
