// The class that time records are hoped to show, when classes have minimums.
import ./outcomes { advice }
import ./samples { plain_policy, undocumented, uninsured, unrecorded, with_minimum }

test "the hope for time records avoids a class with a high minimum" {
  expect advice(with_minimum(plain_policy(), "office", 5000), [undocumented()])
    == "Ana time_records 1..7 195.00, Ana overtime_rates 1..7 20.00, leaves 60.00"
}

test "the hope for time records is the class that saves the most, and not the first that saves" {
  expect advice(with_minimum(plain_policy(), "office", 200), [undocumented()])
    == "Ana time_records 1..7 195.00, Ana overtime_rates 1..7 20.00, leaves 60.00"
}

test "time records that only help along with others avoid a class with the same minimum" {
  var policy = with_minimum(plain_policy(), "rope", 900)
  policy.classes["office"].minimum = 900
  expect advice(policy, [undocumented()], [uninsured("A", "rope", 100)])
    == "Ana time_records 1..7 0.00, Ana overtime_rates 1..7 0.00, A certificate 1..10 0.00, "
      + "leaves 60.00"
}

// Bo's records save 50 by themselves, but only by bringing in the minimum for ground work.
test "a minimum that one saving brings in doesn't limit what all the documents could do" {
  employees = [
    unrecorded("Ana", ["rope", "office"], 4500),
    unrecorded("Bo", ["rope", "ground"], 500),
  ]

  expect advice(with_minimum(plain_policy(), "ground", 950), employees)
    == "Ana time_records 1..7 877.50, Bo time_records 1..7 50.00, leaves 122.50"
}

// With Ana in the office the premium stays at 899, and B's certificate would make no difference.
test "a minimum just below the premium doesn't hide a document that would help" {
  var policy = with_minimum(plain_policy(), "rope", 900)
  policy.classes["office"].minimum = 899
  employees = [unrecorded("Ana", ["rope", "ground", "office"], 100)]
  expect advice(policy, employees, [uninsured("A", "rope", 100), uninsured("B", "ground", 12_000)])
    == "Ana time_records 1..7 0.00, A certificate 1..10 0.00, B certificate 1..10 0.00, leaves 5.00"
}
