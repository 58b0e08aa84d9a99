// What's asked of an employee who has time records, but no hours paid to hold them against.
import json
import ./employee { Employee }
import ./money { Money }
import ./other_pay { OtherPay }
import ./outcomes { advice, audit_of, statement_of }
import ./policy { Credit, Policy, RiskClass }
import ./report
import ./samples {
  ana, bonus, days, inspector, leave, owners_policy, plain_policy, shifts, uninsured, unrecorded,
  week, with_minimum, with_other_pay, worked,
}
import ./wage { Overtime, Wage }

test "the hours paid are asked for if they're left out or 0" {
  wage = Wage { ..week(1), hours: each(none, some(0)) }
  expect advice(owners_policy(), [ana([wage], shifts(1, 4, "rope") + shifts(5, 5, "office"))])
    == "Ana hours_paid 1..7 58.08, leaves 237.92"
  expect advice(owners_policy(), [ana([wage], shifts(1, 1, "rope") + shifts(2, 5, "office"))])
    == "Ana hours_paid 1..7 232.32, leaves 63.68"
}

test "the hours paid are named in the statement and in the JSON" {
  result = audit_of(owners_policy(), [
    ana([week(152)], shifts(152, 155, "rope") + shifts(156, 156, "office")),
  ])
  expect report.statement(owners_policy(), result).ends_with("""
    Missing documents
      Ana: the hours paid, which could save 58.08
        2026-06-01 to 2026-06-07
      With all of these, the premium could fall to 237.92.

    """)
  expect json.encode(result).contains(
    `"document":"hours_paid","periods":[{"first":"2026-06-01","last":"2026-06-07"}],"saving":58.08}`
  )
}

test "a year's salary saves what its records show, after discounts" {
  employee = ana(
    [Wage { period: days(1, 365), regular: 80_000 }],
    shifts(1, 240, "rope") + shifts(241, 250, "office"),
  )
  expect advice(owners_policy(), [employee]) == "Ana hours_paid 1..365 580.80, leaves 14219.20"
  expect advice(Policy { ..owners_policy(), credits: [Credit { name: "Safety", percent: 10 }] }, [
    employee,
  ]) == "Ana hours_paid 1..365 522.72, leaves 12797.28"
}

test "one employee is asked for the hours paid and for time records, in different weeks" {
  employee = ana(
    [week(1), week(8), week(15)],
    shifts(1, 2, "rope") + shifts(3, 5, "office") + shifts(8, 12, "rope"),
  )
  expect advice(owners_policy(), [employee])
    == "Ana time_records 15..21 290.40, Ana hours_paid 1..14 174.24, leaves 423.36"
}

test "records that are all in the highest class may be a log of the risky work alone" {
  expect advice(owners_policy(), [ana([week(1)], shifts(1, 2, "rope"))])
    == "Ana time_records 1..7 290.40, leaves 5.60"

  // None of these is an hour of other work in a pay period that lacks the hours paid.
  wages = [week(1), week(8, hours: 8), week(15, 0), week(400)]
  other = each(worked(3, "office", 0), worked(15, "office", 8), worked(400, "office", 8))
  expect advice(owners_policy(), [
    ana(wages, shifts(1, 2, "rope") + [worked(8, "office", 8), other]),
  ]) == "Ana time_records 1..7 290.40, leaves 11.20"
}

test "someone with one class isn't asked for the hours paid" {
  employee = ana([week(-2)], shifts(-2, 1, "rope"), ["rope"])
  expect advice(owners_policy(), [employee]) == "leaves 169.14"
}

test "hours recorded outside the policy are excluded from what's left" {
  expect advice(owners_policy(), [ana([week(-2)], shifts(-2, 1, "rope") + shifts(2, 2, "office"))])
    == "Ana hours_paid -2..4 108.82, leaves 60.32"
  expect advice(owners_policy(), [
    ana([week(362)], shifts(365, 365, "rope") + shifts(366, 368, "office")),
  ]) == "Ana hours_paid 362..368 95.14, leaves 74.00"
}

test "hours paid that only help along with a certificate are asked for" {
  expect advice(
    with_minimum(owners_policy(), "rope", 1500),
    [ana([week(1)], shifts(1, 5, "office"))],
    [uninsured("A", "rope", 1000)],
  ) == "Ana hours_paid 1..7 0.00, A certificate 1..10 0.00, leaves 5.60"
}

test "hours paid that would raise the premium aren't asked for, and nor are time records" {
  expect advice(owners_policy(), [ana([week(-2)], shifts(1, 3, "rope") + shifts(4, 4, "office"))])
    == "leaves 169.14"
  expect advice(with_minimum(owners_policy(), "office", 5000), [
    ana([week(1)], shifts(1, 1, "rope") + shifts(2, 5, "office")),
  ]) == "leaves 296.00"
}

test "just the pay periods inside the policy are listed, if their hours paid save more" {
  // Those for the last week would bring 685.72 more inside the policy, and on ropes.
  wages = [week(1), week(8), week(362)]
  expect advice(owners_policy(), [ana(wages, shifts(1, 5, "office") + shifts(362, 365, "rope"))])
    == "Ana time_records 8..14 290.40, Ana hours_paid 1..7 290.40, leaves 180.34"
}

test "all the pay periods are listed if those inside the policy save no more" {
  wages = [week(1), week(362)]
  expect advice(owners_policy(), [ana(wages, shifts(1, 5, "office") + shifts(362, 368, "rope"))])
    == "Ana hours_paid 1..7 362..368 290.40, leaves 174.74"
  expect advice(owners_policy(), [ana(wages, shifts(1, 5, "office") + shifts(365, 368, "rope"))])
    == "Ana hours_paid 1..7 362..368 385.54, leaves 79.60"
}

test "a pay period across an end is left out even if it helps, when the other end does more harm" {
  time_records = shifts(-5, -2, "rope") + shifts(8, 12, "office") + shifts(362, 365, "rope")
  expect advice(owners_policy(), [ana([week(-5), week(8), week(362)], time_records)])
    == "Ana hours_paid 8..14 290.40, leaves 217.03"
}

// With the certificate they'd be rid of the minimum, but until then they bring more pay inside.
test "hours paid that would raise the premium by themselves wait for the other documents" {
  employee = ana([week(-5)], [worked(1, "ground", 8)], ["rope", "ground"])
  var policy = with_minimum(owners_policy(), "rope", 1500)
  policy.classes["ground"] = RiskClass { name: "Ground", rate: 5 }
  expect advice(policy, [employee], [uninsured("A", "rope", 10_000)])
    == "A certificate 1..10 392.29, leaves 1500.00"
  expect advice(policy, [employee]) == "Ana hours_paid -5..1 1420.00, leaves 80.00"
}

test "an audit isn't refused because the hours paid would make its premium too large" {
  var policy = owners_policy()
  for class in ["rope", "office"] { policy.classes[class].rate = 200 }
  wage = Wage { ..week(-5), regular: Money.units(7_000_000_000_000_000_000) }
  expect advice(policy, [ana([wage], shifts(1, 1, "office"))]) == "leaves 20000000000000000.00"

  // Nor does that hide the saving from another week.
  policy.classes["office"].rate = 199
  expect advice(policy, [ana([wage, week(8)], shifts(1, 1, "office") + shifts(8, 12, "office"))])
    == "Ana hours_paid 8..14 16.00, leaves 20000000000003184.00"
}

test "once the hours are given, any records still missing are asked for" {
  expect advice(owners_policy(), [
    ana([week(1, hours: 40)], shifts(1, 1, "rope") + shifts(2, 2, "office")),
  ]) == "Ana time_records 1..7 174.24, leaves 63.68"
}

// Ana's hours would keep the premium at 900, by the office's minimum.
test "hours paid that don't help hide no documents that help together" {
  var policy = with_minimum(owners_policy(), "office", 900)
  policy.classes["ground"] = RiskClass { name: "Ground", rate: 30, minimum: 900 }
  var employees = [
    unrecorded("Bo", ["ground", "rope"], 100),
    ana([week(1)], shifts(1, 5, "office")),
  ]
  if each(false, true) { employees.reverse() }
  expect advice(policy, employees, [uninsured("A", "ground", 100)])
    == "Bo time_records 1..7 0.00, A certificate 1..10 0.00, leaves 314.50"
}

// With Ana's hours the premium would be 900 whichever class Bo's records showed.
test "hours paid that don't help don't spoil the choice of classes" {
  var policy = with_minimum(owners_policy(), "office", 900)
  policy.classes["ground"] = RiskClass { name: "Ground", rate: 5, minimum: 100 }
  policy.classes["dive"] = RiskClass { name: "Diving", rate: 30, minimum: 900 }
  employees = [
    ana([week(1)], shifts(1, 5, "office")),
    unrecorded("Bo", ["dive", "rope", "ground"], 1000),
  ]
  expect advice(policy, employees, [uninsured("A", "rope", 100)])
    == "Bo time_records 1..7 535.50, A certificate 1..10 0.00, leaves 346.00"
}

// Either Bo's records or Ana's hours would reach the policy's minimum, once A's certificate is in.
test "if the hours paid would do as well as an earlier document, they're the one that's listed" {
  var policy = Policy { ..with_minimum(owners_policy(), "office", 10), minimum: 400 }
  policy.classes["ground"] = RiskClass { name: "Ground", rate: 5, minimum: 900 }
  policy.classes["desk"] = RiskClass { name: "Desk", rate: 0.35 }
  employees = [unrecorded("Bo", ["rope", "desk"], 1600), ana([week(1)], shifts(1, 5, "office"))]
  expect advice(policy, employees, [uninsured("A", "ground", 100)])
    == "A certificate 1..10 308.00, Ana hours_paid 1..7 0.00, leaves 400.00"
}

test "the hours paid move other pay too" {
  employee = inspector([week(1, 1000)], [worked(1, "office", 8)])
  expect advice(plain_policy(), [with_other_pay(employee, [leave(20, 21, 1000)])])
    == "Ana hours_paid 1..7 390.00, leaves 10.00"
}

// They'd take the first week's 100 outside the policy, and leave nothing for the bonus to follow.
test "the hours paid save nothing on a bonus that they'd leave with no wages to follow" {
  employee = inspector([week(-5, 700)], [worked(0, "office", 8)])
  expect advice(plain_policy(), [with_other_pay(employee, [bonus(1, 1, 1000)])])
    == "Ana hours_paid -5..1 20.00, leaves 200.00"
}

test "the hours paid move leave, and an overtime rate doesn't" {
  employee = Employee {
    name: "Ana",
    classes: Set.of(["rope", "office"]),
    wages: [Wage { period: days(152, 158), regular: 1700, overtime: [Overtime { pay: 300 }] }],
    time_records: shifts(152, 152, "rope") + shifts(153, 156, "office"),
    other_pay: [OtherPay { kind: :leave, period: days(215, 221), amount: 1000 }],
  }

  expect statement_of(owners_policy(), [employee]) == """
    Premium audit for 2026-01-01 to 2026-12-31

    Pay
      rope: Rope  3,000.00
      Total       3,000.00

    Premium
      rope: 3,000.00 at 18.5 per 100   555.00
      Audited premium                  555.00
      Estimated premium, already paid  500.00
      Extra premium due                 55.00

    Missing documents
      Ana: the hours paid, which could save 435.60
        2026-06-01 to 2026-06-07
      Ana: the rate of their overtime pay, which could save 18.50
        2026-06-01 to 2026-06-07
      With all of these, the premium could fall to 115.42.

    """
}

test "a pay period across the policy's end doesn't hide the hours paid for a week in June" {
  wages = [week(152, 2000), Wage { period: days(362, 375), regular: 1600 }]
  time_records = shifts(152, 153, "office") + shifts(154, 156, "rope") + shifts(362, 365, "rope")
  result = audit_of(owners_policy(), [ana(wages, time_records)])
  expect report.statement(owners_policy(), result) == """
    Premium audit for 2026-01-01 to 2026-12-31

    Pay
      rope: Rope                                  2,457.14
      Excluded: earned outside the policy period  1,142.86
      Total                                       3,600.00

    Premium
      rope: 2,457.14 at 18.5 per 100   454.57
      Audited premium                  454.57
      Estimated premium, already paid  500.00
      Refund                            45.43

    Missing documents
      Ana: the hours paid, which could save 145.20
        2026-06-01 to 2026-06-07
      With all of these, the premium could fall to 309.37.

    """
  expect json.encode(result).contains(`"premium_with_all":309.37},`)
}
