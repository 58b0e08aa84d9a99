import ./ledger { charged, excluded }
import ./samples { days, plain_policy, worked }
import ./wage { Overtime }

fn first_week() -> Period { days(5, 11) }

fn week(regular: Amount) -> Wage { Wage { period: first_week(), hours: 40, regular } }

fn inspector(time_records: [TimeRecord]) -> Employee {
  Employee { name: "Ana", classes: Set.of(["office", "rope", "ground"]), wages: [], time_records }
}

fn clerk() -> Employee {
  Employee { name: "Bo", classes: Set.of(["office"]), wages: [] }
}

fn parts(employee: Employee, wage: Wage) -> List<Part> {
  employee.place(wage, plain_policy()).parts
}

fn part(amount: Amount, class: Str, basis: Basis) -> Part {
  charged(amount, class, basis, [first_week()])
}

test "someone with one class needs no time records" {
  expect parts(clerk(), week(1000)) == [part(1000, "office", :only_class)]
}

test "full records split the pay by hours" {
  ana = inspector([worked(5, "rope", 10), worked(6, "office", 15), worked(11, "office", 15)])
  expect parts(ana, week(1000))
    == [part(750, "office", :time_records), part(250, "rope", :time_records)]
}

test "hours with no record go to the highest rate" {
  expect parts(inspector([]), week(1000)) == [part(1000, "rope", :unrecorded_hours)]
  expect parts(inspector([worked(5, "office", 8)]), week(1000))
    == [part(200, "office", :time_records), part(800, "rope", :unrecorded_hours)]
}

test "records from other pay periods don't count" {
  ana = inspector([worked(4, "office", 20), worked(12, "office", 20)])
  expect parts(ana, week(1000)) == [part(1000, "rope", :unrecorded_hours)]
}

test "records of more hours than were paid support nothing" {
  ana = inspector([worked(5, "office", 20), worked(6, "office", 20.01)])
  expect parts(ana, week(1000)) == [part(1000, "rope", :conflicting_records)]
}

test "records support nothing if the hours paid aren't given" {
  ana = inspector([worked(5, "office", 8)])
  expect parts(ana, Wage { ..week(1000), hours: none }) == [part(1000, "rope", :unstated_hours)]
  expect parts(ana, Wage { ..week(1000), hours: 0 }) == [part(1000, "rope", :conflicting_records)]
}

// A stray cent there would bring in that class's minimum premium.
test "an odd cent never goes to a class with no hours" {
  ana = inspector([worked(5, "ground", 20), worked(6, "office", 20)])
  expect parts(ana, week(0.03))
    == [part(0.02, "office", :time_records), part(0.01, "ground", :time_records)]
}

test "classes with the same rate are ranked the same way in any order" {
  var policy = plain_policy()
  policy.classes["ground"].rate = 20
  ana = Employee {
    ..clerk(),
    classes: each(Set.of(["rope", "ground"]), Set.of(["ground", "rope"])),
  }

  expect ana.ranked_classes(policy) == ["ground", "rope"]
}

test "the overtime premium is excluded only if the policy says so" {
  wage = Wage { ..week(800), overtime: [Overtime { pay: 300, multiplier: 1.5 }] }
  expect parts(clerk(), wage)
    == [part(1000, "office", :only_class), excluded(100, :overtime_premium)]

  policy = Policy { ..plain_policy(), excludes_overtime_premium: false }
  expect clerk().place(wage, policy).parts == [part(1100, "office", :only_class)]
}

test "with no records, a pay period that crosses the policy's start is shared by days" {
  expect parts(clerk(), Wage { period: days(-4, 2), regular: 700 })
    == [charged(200, "office", :only_class, [days(1, 2)]), excluded(500, :outside_policy)]
  expect parts(clerk(), Wage { period: days(-6, 0), regular: 700 })
    == [excluded(700, :outside_policy)]
}

test "someone with one class has one charge, for recorded and unrecorded hours alike" {
  bo = Employee { ..clerk(), time_records: [worked(0, "office", 5), worked(1, "office", 14)] }
  expect parts(bo, Wage { period: days(-4, 2), hours: 40, regular: 400 })
    == [charged(200, "office", :only_class, [days(1, 2)]), excluded(200, :outside_policy)]
}
