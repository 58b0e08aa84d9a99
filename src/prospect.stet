// The documents that one payee lacks, and where their pay would go if those turned up.
import ./employee { Employee }
import ./ledger { Line }
import ./money { TooLarge }
import ./other_pay { OtherPay }
import ./period { Period }
import ./policy { Policy }
import ./premium { Payroll }
import ./timesheet { TimeRecord }
import ./totals { Totals }
import ./wage { Hours, Multiplier, Wage }

pub table Document | description: Str {
  time_records     | "time records that match the hours paid"
  hours_paid       | "the hours paid"
  overtime_rates   | "the rate of their overtime pay"
  receipts         | "receipts for their expenses"
  certificate      | "a workers' compensation certificate"
}

// What overtime with no stated rate is expected to turn out to be.
const time_and_a_half: Multiplier = 1.5

// A pay period that has days `inside` the policy, with just its own time records.
type Payslip {
  wage: Wage,
  inside: Period,
  time_records: List<TimeRecord>,
  lacks_hours: Bool = false,  // The time records are taken to be complete, but for the hours paid.
  is_left_out: Bool = false,  // Those hours aren't asked for, and so its pay stays where it is.
}

fn Payslip.crosses_an_end(self) -> Bool { @inside != @wage.period }

fn Payslip.asks_for_hours(self) -> Bool { @lacks_hours and not @is_left_out }

pub type Prospect {
  pub readonly payee: Text,
  policy: read Policy,
  employee: read Employee?,  // None for a subcontractor.
  payslips: List<Payslip>,
  lines: [Line],  // Their lines in the ledger.
}

// The wages will be placed many times over, so this sorts the time records into pay periods once.
pub fn of_employee(employee: Employee, lines: [Line], policy: Policy) -> Prospect {
  by_date = employee.time_records.sorted_by(record => record.date)
  var payslips = employee.wages.filter_map(wage => {
    inside = try wage.period.overlap(policy.period)
    start = by_date.partition_point(record => record.date < wage.period.first)
    end = by_date.partition_point(record => record.date <= wage.period.last)
    Payslip { wage, inside, time_records: copy by_date[start..end] }
  })

  // Records that are all in the highest class may be a log of the risky work alone.
  ranked = employee.ranked_classes(policy)
  if payslips.any(
    payslip => payslip.has_records_but_no_hours() and payslip.has_work_below(ranked.highest())
  ) {
    for edit payslip in payslips { payslip.lacks_hours = payslip.has_records_but_no_hours() }
  }

  Prospect { payee: employee.name, policy, employee, payslips, lines }
}

fn Payslip.has_records_but_no_hours(self) -> Bool {
  @wage.has_pay() and (@wage.hours else 0) == 0 and @recorded_hours() > 0
}

fn Payslip.has_work_below(self, highest: Str) -> Bool {
  @time_records.any(record => record.hours > 0 and record.class != highest)
}

fn Payslip.recorded_hours(self) -> Hours {
  Hours.units(@time_records.sum(record => record.hours.units))
}

pub fn of_subcontractor(name: Str, lines: [Line], policy: Policy) -> Prospect {
  Prospect { payee: name, policy, employee: none, payslips: [], lines }
}

// Some of the pay periods that lack the hours paid are wholly inside the policy, and some aren't.
pub fn Prospect.lacks_hours_inside_and_across(self) -> Bool {
  @payslips.any(payslip => payslip.lacks_hours and payslip.crosses_an_end())
    and @payslips.any(payslip => payslip.lacks_hours and not payslip.crosses_an_end())
}

// From now on, the hours paid are just those for the pay periods wholly inside the policy.
pub fn Prospect.leave_out_crossing_hours(edit self) {
  for edit payslip in @payslips { payslip.is_left_out = payslip.crosses_an_end() }
}

// Returns the days that the document is missing for. It's empty if there are none.
pub fn Prospect.periods_without(self, document: Document) -> List<Period> {
  var periods = List<Period>()
  if @employee is some(employee) {
    for payslip in @payslips {
      if lacks(employee, payslip, document) { periods.push(payslip.wage.period) }
    }

    if document is :receipts {
      for payment in employee.other_pay {
        if lacks_receipts(payment, @policy) { periods.push(payment.period) }
      }
    }
  } else if document is :certificate {
    for line in @lines {
      for part in line.parts {
        if part.placement is :charged(charge) { periods.extend(charge.days) }
      }
    }
  }

  period.merged(periods)
}

fn lacks(employee: Employee, payslip: Payslip, document: Document) -> Bool {
  match document {
    :time_records => employee.classes.size > 1
      and payslip.wage.has_pay()
      and payslip.unrecorded_hours() != 0
      and not payslip.lacks_hours
    :hours_paid => payslip.asks_for_hours()
    :overtime_rates => payslip.wage.overtime.any(
      overtime => overtime.pay > 0 and overtime.multiplier is none
    ) and not payslip.was_all_worked_outside()
    :receipts | :certificate => false
  }
}

fn lacks_receipts(payment: OtherPay, policy: Policy) -> Bool {
  payment.kind is :expenses
    and payment.period.overlap(policy.period) is not none
    and (payment.receipts else 0) < payment.amount
}

// If so, none of the pay is charged, and no document could make it less.
fn Payslip.was_all_worked_outside(self) -> Bool {
  @unrecorded_hours() == 0
    and not @time_records.any(record => record.hours > 0 and @inside.has(record.date.day_number()))
}

// Returns none if the time records can't be held against the hours paid, and so support nothing.
fn Payslip.unrecorded_hours(self) -> Hours? {
  paid = try @wage.hours
  recorded = @recorded_hours()
  if paid == 0 or recorded > paid { none } else { paid - recorded }
}

// Returns the payee's pay in each class once these documents are supplied. Time records are taken
// to show that all the hours in question were worked in `hoped_class`, the hours paid to be
// those that were recorded, and receipts to be for the whole payment.
pub fn Prospect.payroll(self, supplied: [Document], hoped_class: Str) -> Payroll fails TooLarge {
  if supplied.is_empty() { return Totals.of(@lines).by_class }
  real = @employee else return Map()  // A certificate leaves nothing to charge.
  var lines = @wage_lines(real, supplied, hoped_class, @policy)
  if not real.other_pay.is_empty() {
    var employee = Employee {
      name: real.name,
      classes: real.classes,
      wages: [],
      other_pay: real.other_pay,
    }

    for edit payment in employee.other_pay {
      if supplied.has(:receipts) and lacks_receipts(payment, @policy) {
        payment.receipts = payment.amount
      }
    }

    wages = @wage_lines(real, supplied, hoped_class, @policy.charging_all_overtime())
    lines.append(employee.other_pay_lines(wages, @policy))
  }

  Totals.of(lines).by_class
}

// Places the employee's wages under `policy`, as they'd be with these documents.
fn Prospect.wage_lines(
  self,
  real: Employee,
  supplied: [Document],
  hoped_class: Str,
  policy: Policy,
) -> List<Line> fails TooLarge {
  var employee = Employee { name: real.name, classes: real.classes, wages: [] }
  var lines = List<Line>()
  for given in @payslips {
    var payslip = copy given
    if supplied.has(:overtime_rates) { payslip.add_overtime_rates() }
    if supplied.has(:hours_paid) and given.asks_for_hours() {
      payslip.wage.hours = given.recorded_hours()
    }

    gets_records = supplied.has(:time_records) and not given.lacks_hours
    if gets_records { payslip.add_time_records(hoped_class) }
    employee.time_records = take payslip.time_records
    var line = employee.place(payslip.wage, policy)

    // Moving the pay stands in for the records of a pay period that crosses an end of the policy,
    // where a made-up record's date would change how much of the pay is inside.
    if gets_records { line.move_unsupported_pay(hoped_class) }
    lines.push(line)
  }

  lines
}

fn Payslip.add_overtime_rates(edit self) {
  for edit overtime in @wage.overtime {
    overtime.multiplier = overtime.multiplier else time_and_a_half
  }
}

// Completes the records, if the pay period is wholly inside the policy. Only each class's share of
// such a period matters to the split, so one record stands for them all.
fn Payslip.add_time_records(edit self, class: Str) {
  if @crosses_an_end() { return }
  hours = @unrecorded_hours() else {
    @time_records.clear()
    @wage.hours = 1
    1
  }

  if hours > 0 {
    @time_records.push(TimeRecord { date: @inside.first, class, hours })
  }
}
