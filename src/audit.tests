import ./employee { Employee }
import ./money { Money }
import ./outcomes { statement_of }
import ./samples { ana, certificate, days, owners_policy, plain_policy, week, worked }
import ./subcontractor { Invoice, Subcontractor }
import ./wage { Overtime, Wage }

fn small_firm() -> Records {
  employee = Employee {
    name: "Ana",
    classes: Set.of(["rope", "office"]),
    wages: [
      Wage {
        period: days(5, 11),
        hours: 48,
        regular: 1000,
        overtime: [Overtime { pay: 300, multiplier: 1.5 }],
      },
      Wage { period: days(366, 372), regular: 1000 },
    ],
    time_records: [worked(5, "rope", 12), worked(6, "office", 18), worked(7, "office", 18)],
  }

  riggers = Subcontractor {
    name: "Riggers",
    class: "rope",
    invoices: [Invoice { number: "7", period: days(1, 10), amount: 5000 }],
    certificates: [certificate(days(1, 6))],
  }

  Records { employees: [employee], subcontractors: [riggers] }
}

test "wages and invoices are totaled and rated together" {
  audit = run(plain_policy(), small_firm())
  expect audit.totals.pay == 7300
  expect audit.totals.by_class == Map<Text, Amount>.of_pairs([("rope", 2300), ("office", 900)])
  expect audit.totals.excluded.get(:overtime_premium) == 100
  expect audit.totals.excluded.get(:outside_policy) == 1000
  expect audit.totals.excluded.get(:insured) == 3000
  expect audit.premium.total == 464.50
}

fn balance_after(estimated_premium: Amount) -> Balance {
  run(Policy { ..plain_policy(), estimated_premium }, small_firm()).balance
}

expect balance_after(400) == :extra_premium(64.50)
expect balance_after(464.50) == :settled
expect balance_after(464.51) == :refund(0.01)

test "an account is settled, under a policy that charges all of overtime" {
  policy = Policy { ..owners_policy(), estimated_premium: 462.50, excludes_overtime_premium: false }
  overtime = [Overtime { pay: 300, multiplier: 1.5 }, Overtime { pay: 500 }]
  employee = ana([Wage { ..week(152, 1700), overtime }], classes: ["rope"])
  expect statement_of(policy, [employee]) == """
    Premium audit for 2026-01-01 to 2026-12-31

    Pay
      rope: Rope  2,500.00
      Total       2,500.00

    Premium
      rope: 2,500.00 at 18.5 per 100   462.50
      Audited premium                  462.50
      Estimated premium, already paid  462.50
      Nothing is due or refunded

    """
}

test "a firm that paid nobody gets back all but the minimum" {
  expect run(Policy { ..plain_policy(), minimum: 250 }, Records {}).balance == :refund(750)
}

test "invalid records aren't audited" {
  var records = small_firm()
  records.subcontractors[0].class = "dive"
  expect run(plain_policy(), records) fails InvalidRecords { mistake: :unknown_class("dive"), .. }
}

test "pay that's too large to add up is refused" {
  var records = small_firm()
  records.subcontractors[0].invoices[0].amount = Money.units(Int.max_value())
  expect run(plain_policy(), records) fails TooLarge {}
}
