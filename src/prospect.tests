import ./money { Amount }
import ./samples { certificate, days, plain_policy, worked }
import ./subcontractor { Invoice, Subcontractor }
import ./wage { Overtime }

fn pay(pairs: [(Text, Amount)]) -> Payroll { Map.of_pairs(pairs) }

test "a certificate is missing for the uninsured days, and would remove their charge" {
  riggers = Subcontractor {
    name: "Riggers",
    class: "rope",
    invoices: [
      Invoice { number: "2", period: days(11, 20), amount: 1000 },
      Invoice { number: "1", period: days(1, 10), amount: 1000 },
    ],
    certificates: [certificate(days(3, 8))],
  }

  policy = plain_policy()
  lines = riggers.lines(policy)
  prospect = of_subcontractor("Riggers", lines, policy)
  expect prospect.periods_without(:certificate) == [days(1, 2), days(9, 20)]
  expect prospect.periods_without(each(:time_records, :overtime_rates)).is_empty()
  expect prospect.payroll([], "rope") == pay([("rope", 1400)])
  expect prospect.payroll([:certificate], "rope").is_empty()
}

test "time records and overtime rates each move an employee's pay, alone or together" {
  overtime = [Overtime { pay: 300 }]
  ana = Employee {
    name: "Ana",
    classes: Set.of(["rope", "office"]),
    wages: [
      Wage { period: days(1, 7), hours: 8, regular: 200 },
      Wage { period: days(8, 14), hours: 48, regular: 1000, overtime },
      Wage { period: days(15, 21), hours: 40, regular: 1000 },
      Wage { period: days(400, 406), hours: 48, regular: 1000, overtime },
    ],
    time_records: [worked(2, "rope", 8)],
  }

  policy = plain_policy()
  lines = ana.lines(policy)
  prospect = of_employee(ana, lines, policy)
  expect prospect.periods_without(:time_records) == [days(8, 21)]
  expect prospect.periods_without(:overtime_rates) == [days(8, 14)]
  expect prospect.payroll([], "office") == pay([("rope", 2500)])
  expect prospect.payroll([:overtime_rates], "office") == pay([("rope", 2400)])
  expect prospect.payroll([:time_records], "office") == pay([("rope", 200), ("office", 2300)])
  expect prospect.payroll([:time_records, :overtime_rates], "office")
    == pay([("rope", 200), ("office", 2200)])
}
