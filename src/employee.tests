// Where a wage goes. That covers timesheet.stet too, and pay periods that cross an end of the
// policy.
import ./ledger { Basis, charged, excluded }
import ./outcomes { summary, with_ledger }
import ./samples {
  ana, days, inspector, owners_policy, plain_policy, shifts, week, with_minimum, worked,
}
import ./wage { Overtime }

fn clerk() -> Employee {
  Employee { name: "Bo", classes: Set.of(["office"]), wages: [] }
}

fn parts(employee: Employee, wage: Wage) -> List<Part> {
  employee.place(wage, plain_policy()).parts
}

fn part(amount: Amount, class: Str, basis: Basis) -> Part {
  charged(amount, class, basis, [days(5, 11)])
}

test "someone with one class needs no time records" {
  expect parts(clerk(), week(5, 1000, hours: 40)) == [part(1000, "office", :only_class)]
}

test "full records split the pay by hours" {
  employee =
    inspector([], [worked(5, "rope", 10), worked(6, "office", 15), worked(11, "office", 15)])
  expect parts(employee, week(5, 1000, hours: 40))
    == [part(750, "office", :time_records), part(250, "rope", :time_records)]
}

test "hours with no record go to the highest rate" {
  expect parts(inspector([]), week(5, 1000, hours: 40)) == [part(1000, "rope", :unrecorded_hours)]
  expect parts(inspector([], [worked(5, "office", 8)]), week(5, 1000, hours: 40))
    == [part(200, "office", :time_records), part(800, "rope", :unrecorded_hours)]
}

test "records from other pay periods don't count" {
  employee = inspector([], [worked(4, "office", 20), worked(12, "office", 20)])
  expect parts(employee, week(5, 1000, hours: 40)) == [part(1000, "rope", :unrecorded_hours)]
}

test "records of more hours than were paid support nothing" {
  employee = inspector([], [worked(5, "office", 20), worked(6, "office", 20.01)])
  expect parts(employee, week(5, 1000, hours: 40)) == [part(1000, "rope", :conflicting_records)]
}

test "records support nothing if the hours paid aren't given" {
  employee = inspector([], [worked(5, "office", 8)])
  expect parts(employee, week(5, 1000)) == [part(1000, "rope", :unstated_hours)]
  expect parts(employee, week(5, 1000, hours: 0)) == [part(1000, "rope", :conflicting_records)]
}

test "the ledger says why records support nothing, and the statement says what's missing" {
  wages = [week(152, 2000, hours: 8), week(159, 1000)]
  time_records = shifts(152, 153, "office") + [worked(159, "rope", 8), worked(160, "office", 8)]
  expect with_ledger(owners_policy(), [ana(wages, time_records)]) == """
    Premium audit for 2026-01-01 to 2026-12-31

    Pay
      rope: Rope  3,000.00
      Total       3,000.00

    Premium
      rope: 3,000.00 at 18.5 per 100   555.00
      Audited premium                  555.00
      Estimated premium, already paid  500.00
      Extra premium due                 55.00

    Missing documents
      Ana: time records that match the hours paid, which could save 363.00
        2026-06-01 to 2026-06-07
      Ana: the hours paid, which could save 90.75
        2026-06-08 to 2026-06-14
      With all of these, the premium could fall to 101.25.

    Ledger
      Ana, wages, 2026-06-01 to 2026-06-07  2,000.00
                                            2,000.00  rope: highest rate, since more hours were recorded than paid
      Ana, wages, 2026-06-08 to 2026-06-14  1,000.00
                                            1,000.00  rope: highest rate, since the hours paid aren't given

    """
}

// A stray cent there would bring in that class's minimum premium.
test "an odd cent never goes to a class with no hours" {
  employee = inspector([], [worked(5, "ground", 20), worked(6, "office", 20)])
  expect parts(employee, week(5, 0.03, hours: 40))
    == [part(0.02, "office", :time_records), part(0.01, "ground", :time_records)]
}

test "the overtime premium is excluded only if the policy says so" {
  wage = Wage { ..week(5, 800, hours: 40), overtime: [Overtime { pay: 300, multiplier: 1.5 }] }
  expect parts(clerk(), wage)
    == [part(1000, "office", :only_class), excluded(100, :overtime_premium)]

  policy = Policy { ..plain_policy(), excludes_overtime_premium: false }
  expect clerk().place(wage, policy).parts == [part(1100, "office", :only_class)]
}

test "with no records, a pay period that crosses the policy's start is shared by days" {
  expect parts(clerk(), Wage { period: days(-4, 2), regular: 700 })
    == [charged(200, "office", :only_class, [days(1, 2)]), excluded(500, :outside_policy)]
  expect parts(clerk(), Wage { period: days(-6, 0), regular: 700 })
    == [excluded(700, :outside_policy)]
}

test "someone with one class has one charge, for recorded and unrecorded hours alike" {
  bo = Employee { ..clerk(), time_records: [worked(0, "office", 5), worked(1, "office", 14)] }
  expect parts(bo, Wage { period: days(-4, 2), hours: 40, regular: 400 })
    == [charged(200, "office", :only_class, [days(1, 2)]), excluded(200, :outside_policy)]
}

// Three days in one class before the policy begins, and then two days in another.
fn new_year(before: Str, after: Str) -> List<TimeRecord> {
  shifts(-2, 0, before) + shifts(1, 2, after)
}

test "office hours before the policy put no pay in the office" {
  wage = Wage { period: days(-2, 4), hours: 40, regular: 1600 }
  expect summary(owners_policy(), ana([wage], new_year("office", "rope")))
    == "rope 640.00, outside_policy 960.00, premium 118.40"
}

test "rope hours before the policy don't bring in the minimum for rope work" {
  wage = Wage { period: days(-2, 4), hours: 40, regular: 1600 }
  expect summary(
    with_minimum(owners_policy(), "rope", 1500),
    ana([wage], new_year("rope", "office")),
  ) == "office 640.00, outside_policy 960.00, premium 2.24"
}

test "the overtime premium comes out first, and unrecorded hours are shared by days" {
  overtime = [Overtime { pay: 600, multiplier: 1.5 }]
  wage = Wage { period: days(362, 375), hours: 80, regular: 2800, overtime }
  time_records = [
    worked(362, "rope", 8),
    worked(363, "office", 8),
    worked(365, "office", 8),
    worked(366, "rope", 8),
    worked(370, "office", 8),
    worked(371, "office", 5),
  ]

  expect summary(owners_policy(), ana([wage], time_records))
    == "office 640.00, rope 720.00, overtime_premium 200.00, outside_policy 1840.00, "
      + "premium 135.44, time_records saves 72.60"
}

test "the records of someone with one class say how much was inside" {
  wage = Wage { period: days(362, 375), hours: 35, regular: 1400 }
  time_records = [worked(362, "rope", 12), worked(363, "rope", 12), worked(365, "rope", 11)]
  expect summary(owners_policy(), ana([wage], time_records, ["rope"]))
    == "rope 1400.00, premium 259.00"
}

test "nothing is charged if every hour was after the policy" {
  wage = Wage { period: days(362, 375), hours: 16, regular: 700 }
  expect summary(
    with_minimum(owners_policy(), "rope", 1500),
    ana([wage], [worked(369, "rope", 8), worked(370, "office", 8)]),
  ) == "outside_policy 700.00, premium 0.00"
}

test "records of more hours than were paid leave the pay to be shared by days" {
  wage = Wage { period: days(-2, 4), hours: 32, regular: 1400 }
  expect summary(owners_policy(), ana([wage], new_year("rope", "office")))
    == "rope 800.00, outside_policy 600.00, premium 148.00, time_records saves 145.20"
}

test "in a tie, odd cents go to the hours outside and then to the lower rate" {
  wage = Wage { period: days(-2, 4), hours: 3, regular: 100.01 }
  time_records = [worked(0, "rope", 1), worked(1, "office", 1), worked(2, "rope", 1)]
  expect summary(owners_policy(), ana([wage], time_records))
    == "office 33.34, rope 33.33, outside_policy 33.34, premium 6.29"
}

test "a pay period can cross both ends of the policy" {
  wage = Wage { period: days(152, 158), hours: 40, regular: 1600 }
  time_records = [
    worked(152, "office", 8),
    worked(153, "office", 8),
    worked(154, "rope", 10),
    worked(155, "office", 6),
    worked(156, "rope", 8),
  ]

  expect summary(Policy { ..owners_policy(), period: days(154, 155) }, ana([wage], time_records))
    == "office 240.00, rope 400.00, outside_policy 960.00, premium 74.84"
}
