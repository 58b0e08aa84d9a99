// Audits of one pay period that crosses an end of the policy.
import ./outcomes { summary }
import ./policy { Policy }
import ./samples { ana, days, owners_policy, with_minimum, worked }
import ./timesheet { TimeRecord }
import ./wage { Overtime, Wage }

// Three days in one class before the policy begins, and then two days in another.
fn new_year(before: Str, after: Str) -> List<TimeRecord> {
  [
    worked(-2, before, 8),
    worked(-1, before, 8),
    worked(0, before, 8),
    worked(1, after, 8),
    worked(2, after, 8),
  ]
}

test "office hours before the policy put no pay in the office" {
  wage = Wage { period: days(-2, 4), hours: 40, regular: 1600 }
  expect summary(owners_policy(), ana([wage], new_year("office", "rope")))
    == "rope 640.00, outside_policy 960.00, premium 118.40"
}

test "rope hours before the policy don't bring in the minimum for rope work" {
  wage = Wage { period: days(-2, 4), hours: 40, regular: 1600 }
  expect summary(
    with_minimum(owners_policy(), "rope", 1500),
    ana([wage], new_year("rope", "office")),
  ) == "office 640.00, outside_policy 960.00, premium 2.24"
}

test "the overtime premium comes out first, and unrecorded hours are shared by days" {
  overtime = [Overtime { pay: 600, multiplier: 1.5 }]
  wage = Wage { period: days(362, 375), hours: 80, regular: 2800, overtime }
  time_records = [
    worked(362, "rope", 8),
    worked(363, "office", 8),
    worked(365, "office", 8),
    worked(366, "rope", 8),
    worked(370, "office", 8),
    worked(371, "office", 5),
  ]

  expect summary(owners_policy(), ana([wage], time_records))
    == "office 640.00, rope 720.00, overtime_premium 200.00, outside_policy 1840.00, "
      + "premium 135.44, time_records saves 72.60"
}

test "the records of someone with one class say how much was inside" {
  wage = Wage { period: days(362, 375), hours: 35, regular: 1400 }
  time_records = [worked(362, "rope", 12), worked(363, "rope", 12), worked(365, "rope", 11)]
  expect summary(owners_policy(), ana([wage], time_records, ["rope"]))
    == "rope 1400.00, premium 259.00"
}

test "nothing is charged if every hour was after the policy" {
  wage = Wage { period: days(362, 375), hours: 16, regular: 700 }
  expect summary(
    with_minimum(owners_policy(), "rope", 1500),
    ana([wage], [worked(369, "rope", 8), worked(370, "office", 8)]),
  ) == "outside_policy 700.00, premium 0.00"
}

test "records of more hours than were paid leave the pay to be shared by days" {
  wage = Wage { period: days(-2, 4), hours: 32, regular: 1400 }
  expect summary(owners_policy(), ana([wage], new_year("rope", "office")))
    == "rope 800.00, outside_policy 600.00, premium 148.00, time_records saves 145.20"
}

test "in a tie, odd cents go to the hours outside and then to the lower rate" {
  wage = Wage { period: days(-2, 4), hours: 3, regular: 100.01 }
  time_records = [worked(0, "rope", 1), worked(1, "office", 1), worked(2, "rope", 1)]
  expect summary(owners_policy(), ana([wage], time_records))
    == "office 33.34, rope 33.33, outside_policy 33.34, premium 6.29"
}

test "a pay period can cross both ends of the policy" {
  wage = Wage { period: days(152, 158), hours: 40, regular: 1600 }
  time_records = [
    worked(152, "office", 8),
    worked(153, "office", 8),
    worked(154, "rope", 10),
    worked(155, "office", 6),
    worked(156, "rope", 8),
  ]

  expect summary(Policy { ..owners_policy(), period: days(154, 155) }, ana([wage], time_records))
    == "office 240.00, rope 400.00, outside_policy 960.00, premium 74.84"
}
