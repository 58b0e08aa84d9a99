import ./employee { Employee }
import ./outcomes { advice, audit_of, statement_of }
import ./policy { Credit, Rate }
import ./samples {
  ana, certificate, days, inspector, plain_policy, uninsured, unrecorded, week, with_minimum,
  worked,
}
import ./subcontractor { Subcontractor }
import ./wage { Overtime, Wage }

// Ana has no time records, and no rate for her overtime.
fn undocumented() -> Employee {
  inspector([Wage { ..week(1, 1000, hours: 48), overtime: [Overtime { pay: 300 }] }])
}

test "documents are listed by what they'd save" {
  expect advice(plain_policy(), [undocumented()], [uninsured("A", "rope", 500)])
    == "Ana time_records 1..7 253.50, A certificate 1..10 100.00, "
      + "Ana overtime_rates 1..7 20.00, leaves 6.00"
}

test "a saving is after discounts" {
  policy = Policy { ..plain_policy(), credits: [Credit { name: "Safety", percent: 10 }] }
  expect advice(policy, [], [uninsured("A", "rope", 500)])
    == "A certificate 1..10 90.00, leaves 0.00"
}

test "nothing is asked of a subcontractor who's insured" {
  insured = Subcontractor {
    ..uninsured("A", "rope", 500),
    certificates: [certificate(days(1, 10))],
  }

  expect advice(plain_policy(), [], [insured]) == "leaves 0.00"
}

test "a saving stops at the policy's minimum, and nothing is asked for there" {
  subcontractors = [uninsured("A", "rope", 500)]
  expect advice(Policy { ..plain_policy(), minimum: 70 }, [], subcontractors)
    == "A certificate 1..10 30.00, leaves 70.00"
  expect advice(Policy { ..plain_policy(), minimum: 400 }, [undocumented()], subcontractors)
    == "leaves 400.00"
}

test "overtime rates aren't asked for if the policy doesn't exclude the premium" {
  policy = Policy { ..plain_policy(), excludes_overtime_premium: false }
  expect advice(policy, [undocumented()]) == "Ana time_records 1..7 253.50, leaves 6.50"
}

test "time records aren't asked for if every class costs the same" {
  var policy = plain_policy()
  for class in ["ground", "office"] { policy.classes[class].rate = 20 }
  expect advice(policy, [undocumented()]) == "Ana overtime_rates 1..7 20.00, leaves 240.00"
}

test "the hope for time records avoids a class with a high minimum" {
  expect advice(with_minimum(plain_policy(), "office", 5000), [undocumented()])
    == "Ana time_records 1..7 195.00, Ana overtime_rates 1..7 20.00, leaves 60.00"
}

test "the hope for time records is the class that saves the most, and not the first that saves" {
  expect advice(with_minimum(plain_policy(), "office", 200), [undocumented()])
    == "Ana time_records 1..7 195.00, Ana overtime_rates 1..7 20.00, leaves 60.00"
}

test "documents that only help together are all asked for" {
  subcontractors = [uninsured("A", "rope", 100), uninsured("B", "rope", 100)]
  expect advice(with_minimum(plain_policy(), "rope", 900), [], subcontractors)
    == "A certificate 1..10 0.00, B certificate 1..10 0.00, leaves 0.00"
}

test "a document that adds nothing to the others isn't asked for" {
  policy = Policy { ..with_minimum(plain_policy(), "rope", 900), minimum: 60 }
  subcontractors = [
    uninsured("A", "rope", 100),
    uninsured("B", "ground", 1000),
    uninsured("C", "ground", 1000),
  ]
  expect advice(policy, [], subcontractors)
    == "A certificate 1..10 800.00, C certificate 1..10 0.00, leaves 60.00"
}

test "time records that only help along with others avoid a class with the same minimum" {
  var policy = with_minimum(plain_policy(), "rope", 900)
  policy.classes["office"].minimum = 900
  expect advice(policy, [undocumented()], [uninsured("A", "rope", 100)])
    == "Ana time_records 1..7 0.00, Ana overtime_rates 1..7 0.00, A certificate 1..10 0.00, "
      + "leaves 60.00"
}

// By themselves, her records would round the premium up from 0.01 to 0.02.
test "a cent of rounding doesn't hide documents that help together" {
  employee = unrecorded("Ana", ["rope", "ground"], 0.03)
  subcontractors = [uninsured("A", "rope", 0.03), uninsured("B", "ground", 0.07)]
  expect advice(plain_policy(), [employee], subcontractors)
    == "Ana time_records 1..7 0.00, A certificate 1..10 0.00, B certificate 1..10 0.00, leaves 0.00"
}

// Her one cent is in the office, and goes to the ground once that has most of her hours.
test "a saving allows for the odd cent that fuller time records move" {
  time_records = [worked(1, "ground", 1), worked(2, "office", 2)]
  employee = ana([week(1, 0.01, hours: 5)], time_records, ["ground", "office"])
  expect advice(with_minimum(plain_policy(), "office", 50), [employee])
    == "Ana time_records 1..7 50.00, leaves 0.00"
}

// Bo's records save 50 by themselves, but only by bringing in the minimum for ground work.
test "a minimum that one saving brings in doesn't limit what all the documents could do" {
  employees = [
    unrecorded("Ana", ["rope", "office"], 4500),
    unrecorded("Bo", ["rope", "ground"], 500),
  ]

  expect advice(with_minimum(plain_policy(), "ground", 950), employees)
    == "Ana time_records 1..7 877.50, Bo time_records 1..7 50.00, leaves 122.50"
}

// With Ana in the office the premium stays at 899, and B's certificate would make no difference.
test "a minimum just below the premium doesn't hide a document that would help" {
  var policy = with_minimum(plain_policy(), "rope", 900)
  policy.classes["office"].minimum = 899
  employees = [unrecorded("Ana", ["rope", "ground", "office"], 100)]
  expect advice(policy, employees, [uninsured("A", "rope", 100), uninsured("B", "ground", 12_000)])
    == "Ana time_records 1..7 0.00, A certificate 1..10 0.00, B certificate 1..10 0.00, leaves 5.00"
}

fn with_one_rate(rate: Rate) -> Policy {
  var policy = plain_policy()
  for class in ["rope", "ground", "office"] { policy.classes[class].rate = rate }
  policy
}

// Ana's time records would only undo a cent of rounding that Bo's or Cy's brought in.
test "a document isn't asked for if it only helps along with one that isn't" {
  var employees: List<Employee> = [
    unrecorded("Ana", ["office", "ground"], 0),
    unrecorded("Bo", ["ground", "rope"], 0.01),
    unrecorded("Cy", ["office", "ground"], 18.74),
  ]

  employees[0].wages[0].overtime.push(Overtime { pay: 0.16 })
  expect advice(with_one_rate(123.45), employees) == "Ana overtime_rates 1..7 0.06, leaves 23.28"
}

// The premium is 0.03 with neither's records or with both, and 0.02 with just one's.
test "savings that are only rounding and cancel out still promise the lower premium" {
  employees = [
    unrecorded("Ana", ["rope", "office"], 0.01),
    unrecorded("Bo", ["rope", "office"], 0.01),
    unrecorded("Cy", ["rope"], 0.01),
    unrecorded("Di", ["office"], 0.01),
  ]

  expect advice(with_one_rate(50), employees)
    == "Ana time_records 1..7 0.01, Bo time_records 1..7 0.01, leaves 0.02"
  expect not promises_all(with_one_rate(50), employees)
}

fn promises_all(
  policy: Policy,
  employees: [Employee],
  subcontractors: [Subcontractor] = [],
) -> Bool {
  statement_of(policy, employees, subcontractors).contains("With all of these")
}

test "time records aren't asked for a pay period in which nothing was paid" {
  var employee = unrecorded("Ana", ["rope", "office"], 1000)
  employee.wages.extend([
    Wage { period: days(8, 14), hours: each(none, some(0), some(40)), regular: 0 },
    Wage { period: days(15, 21), regular: 0, overtime: [Overtime { pay: 300, multiplier: 1.5 }] },
  ])

  requests = audit_of(plain_policy(), [employee]).missing.documents
  expect requests.size == 1 and requests[0].periods == [days(1, 7), days(15, 21)]
}

test "the rate of overtime that paid nothing isn't asked for" {
  var employee = Employee { ..undocumented(), classes: Set.of(["rope"]) }
  employee.wages.push(Wage { period: days(8, 14), regular: 1000, overtime: [Overtime { pay: 0 }] })
  requests = audit_of(plain_policy(), [employee]).missing.documents
  expect requests.size == 1 and requests[0].periods == [days(1, 7)]
}

// Ana's records reach the policy's minimum in the office. On the ground they'd need B's
// certificate.
test "the documents listed aren't said to cost more for the lack of one that isn't listed" {
  var policy = Policy { ..with_minimum(plain_policy(), "office", 100), minimum: 500 }
  employees = [unrecorded("Ana", ["rope", "ground", "office"], 10_000.09)]
  subcontractors = [uninsured("A", "rope", 100), uninsured("B", "ground", 0.09)]
  expect advice(policy, employees, subcontractors)
    == "Ana time_records 1..7 1520.02, A certificate 1..10 20.00, leaves 500.00"
  expect promises_all(policy, employees, subcontractors)

  policy.classes["rope"].minimum = 3000
  expect advice(policy, employees, [uninsured("B", "ground", 1000)])
    == "Ana time_records 1..7 2500.00, leaves 500.00"
  expect promises_all(policy, employees, [uninsured("B", "ground", 1000)])
}

// Her records would leave the premium at 0.02 in her lowest class, which is ground.
test "one document that saves only by the luck of an odd cent isn't said to cost more" {
  employees = [
    unrecorded("Ana", ["rope", "ground", "office"], 0.01),
    unrecorded("Bo", ["office"], 0.01),
  ]

  expect advice(with_one_rate(50), employees) == "Ana time_records 1..7 0.01, leaves 0.01"
  expect promises_all(with_one_rate(50), employees)
}
