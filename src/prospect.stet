// The documents that one payee lacks, and where their pay would go if those turned up.
import ./employee { Employee, TimeRecord }
import ./ledger { Line }
import ./money { TooLarge }
import ./period { Period }
import ./policy { Policy }
import ./premium { Payroll }
import ./totals { Totals }
import ./wage { Hours, Multiplier, Wage }

pub table Document | description: Str {
  time_records     | "time records that match the hours paid"
  overtime_rates   | "the rate of their overtime pay"
  certificate      | "a workers' compensation certificate"
}

// What overtime with no stated rate is expected to turn out to be.
const time_and_a_half: Multiplier = 1.5

pub type Prospect {
  pub readonly payee: Text,
  policy: read Policy,
  employee: read Employee?,  // None for a subcontractor.
  lines: [Line],             // Their lines in the ledger.
}

pub fn of_employee(employee: Employee, lines: [Line], policy: Policy) -> Prospect {
  Prospect { payee: employee.name, policy, employee, lines }
}

pub fn of_subcontractor(name: Str, lines: [Line], policy: Policy) -> Prospect {
  Prospect { payee: name, policy, employee: none, lines }
}

// Returns the days that the document is missing for. It's empty if there are none.
pub fn Prospect.periods_without(self, document: Document) -> List<Period> {
  var periods = List<Period>()
  if @employee is some(employee) {
    for wage in employee.wages {
      if wage.period.overlap(@policy.period) is some(inside)
          and lacks(employee, wage, inside, document) {
        periods.push(wage.period)
      }
    }
  } else if document is :certificate {
    for line in @lines {
      for part in line.parts {
        if part.placement is :charged(charge) { periods.extend(charge.days) }
      }
    }
  }

  period.merged(periods)
}

// `inside` is the part of the pay period that's in the policy.
fn lacks(employee: Employee, wage: Wage, inside: Period, document: Document) -> Bool {
  match document {
    :time_records =>
      employee.classes.size > 1 and wage.has_pay() and unrecorded_hours(employee, wage) != 0
    :overtime_rates => wage.overtime.any(
      overtime => overtime.pay > 0 and overtime.multiplier is none
    ) and not was_all_worked_outside(employee, wage, inside)
    :certificate => false
  }
}

// If so, none of the pay is charged, and no document could make it less.
fn was_all_worked_outside(employee: Employee, wage: Wage, inside: Period) -> Bool {
  inside != wage.period
    and unrecorded_hours(employee, wage) == 0
    and not employee.time_records.any(
      record => record.hours > 0 and inside.has(record.date.day_number())
    )
}

// Returns none if the time records can't be held against the hours paid, and so support nothing.
fn unrecorded_hours(employee: Employee, wage: Wage) -> Hours? {
  paid = try wage.hours
  recorded = employee.time_records.sum(record => {
    if wage.period.has(record.date.day_number()) { record.hours.units } else { 0 }
  })

  if paid == 0 or recorded > paid.units { none } else { Hours.units(paid.units - recorded) }
}

// Returns the payee's pay in each class once these documents are supplied. Time records are taken
// to show that all the hours in question were worked in `hoped_class`.
pub fn Prospect.payroll(self, supplied: [Document], hoped_class: Str) -> Payroll fails TooLarge {
  if supplied.is_empty() { return Totals.of(@lines).by_class }
  var employee = copy @employee else return Map()  // A certificate leaves nothing to charge.
  if supplied.has(:overtime_rates) { add_overtime_rates(edit employee) }
  if not supplied.has(:time_records) { return Totals.of(employee.lines(@policy)).by_class }
  add_time_records(edit employee, hoped_class, @policy.period)
  payroll_with_pay_moved(employee.lines(@policy), hoped_class)
}

fn add_overtime_rates(edit employee: Employee) {
  for edit wage in employee.wages {
    for edit overtime in wage.overtime {
      overtime.multiplier = overtime.multiplier else time_and_a_half
    }
  }
}

// Completes the records of the pay periods that are wholly inside the policy. Only each class's
// share of such a period matters to the split, so one record stands for them all.
fn add_time_records(edit employee: Employee, class: Str, policy_period: Period) {
  for i in 0..employee.wages.size {
    period = employee.wages[i].period
    if not period.is_within(policy_period) { continue }
    hours = unrecorded_hours(employee, employee.wages[i]) else {
      employee.time_records.retain(record => not period.has(record.date.day_number()))
      employee.wages[i].hours = 1
      1
    }

    if hours > 0 {
      employee.time_records.push(TimeRecord { date: period.first, class, hours })
    }
  }
}

// Totals the lines, with the pay that's at the highest rate for lack of records moved to `class`.
// This stands in for the records of a pay period that crosses an end of the policy, where a made-up
// record's date would change how much of the pay is inside.
fn payroll_with_pay_moved(lines: [Line], class: Str) -> Payroll fails TooLarge {
  var payroll = Totals.of(lines).by_class
  for line in lines {
    for part in line.parts {
      :charged(charge) = part.placement else continue
      if charge.basis is :unrecorded_hours | :conflicting_records | :unstated_hours {
        payroll[charge.class] -= part.amount
        payroll.get_or_insert(class, 0) += part.amount
      }
    }
  }

  payroll
}
