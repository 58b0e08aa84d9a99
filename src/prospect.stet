// The documents that one payee lacks, and where their pay would go if those turned up.
import ./employee { Employee }
import ./ledger { Line }
import ./money { TooLarge }
import ./other_pay { OtherPay }
import ./period { Period }
import ./policy { Code, Policy }
import ./premium { Payroll }
import ./ranking { Ranking }
import ./subcontractor { Subcontractor }
import ./timesheet { Timesheet }
import ./totals { Totals }
import ./wage { Multiplier, Wage }

pub table Document | description: Str {
  time_records     | "time records that match the hours paid"
  hours_paid       | "the hours paid"
  overtime_rates   | "the rate of their overtime pay"
  receipts         | "receipts for their expenses"
  certificate      | "a workers' compensation certificate"
}

// A payee whose documents might lower the premium.
pub type Prospect = employee(EmployeeProspect) | subcontractor(SubcontractorProspect)

pub fn Prospect.payee(self) -> Str {
  match self {
    :employee(employee) => employee.name
    :subcontractor(subcontractor) => subcontractor.name
  }
}

// From the lowest rate to the highest.
pub fn Prospect.classes(self) -> [Code] {
  match self {
    :employee(employee) => employee.ranked.classes
    :subcontractor(subcontractor) => subcontractor.classes
  }
}

// Only time records can show a class, so with other documents there's just one to try.
pub fn Prospect.classes_to_try(self, documents: [Document]) -> [Code] {
  from self

  if documents.has(:time_records) { @classes() } else { @classes()[..1] }
}

// Their pay in each class, as the records stand.
pub fn Prospect.payroll(self) -> read Payroll {
  match self {
    :employee(employee) => employee.payroll
    :subcontractor(subcontractor) => subcontractor.payroll
  }
}

// Returns the days that the document is missing for. It's empty if there are none.
pub fn Prospect.periods_without(self, document: Document) -> List<Period> {
  match self {
    :employee(employee) => period.merged(employee.periods_without(document))
    :subcontractor(subcontractor) if document is :certificate =>
      period.merged(subcontractor.uninsured())
    :subcontractor(_) => []
  }
}

// Returns their pay in each class once these documents are supplied, with any time records showing
// `class`.
pub fn Prospect.payroll_with(self, supplied: [Document], class: Str) -> Payroll fails TooLarge {
  if supplied.is_empty() { return @payroll() }
  match self {
    :employee(employee) => employee.payroll_with(supplied, class)
    :subcontractor(_) => Map()  // Their one document, a certificate, leaves nothing to charge.
  }
}

pub type SubcontractorProspect { name: Str, classes: List<Code>, payroll: Payroll, lines: [Line] }

// `lines` are theirs in the ledger.
pub fn SubcontractorProspect.new(
  subcontractor: Subcontractor,
  lines: [Line],
) -> SubcontractorProspect fails TooLarge {
  SubcontractorProspect {
    name: subcontractor.name,
    classes: [subcontractor.class],
    payroll: Totals.of(lines).by_class,
    lines,
  }
}

fn SubcontractorProspect.uninsured(self) -> List<Period> {
  var periods = List<Period>()
  for line in @lines {
    for part in line.parts {
      if part.placement is :charged(charge) { periods.extend(charge.days) }
    }
  }

  periods
}

pub type EmployeeProspect {
  name: Str,
  ranked: Ranking,
  pub readonly payroll: Payroll,
  pub payslips: List<Payslip>,
  other_pay: [OtherPay],
  policy: read Policy,
}

// A pay period that has days inside the policy.
pub data Payslip {
  wage: read Wage,
  timesheet: Timesheet,
  has_lower_work: Bool,  // It has hours recorded below the highest class, on any of its days.
  hours_paid: HoursPaid = :not_missing,
}

// hours_paid.stet decides this. Where the hours paid are missing, the time records are taken to be
// complete, and so aren't asked for.
pub type HoursPaid =
  | not_missing
  | asked_for
  | left_out  // They're missing but aren't asked for, so no time records or hours move this pay.

// `lines` are theirs in the ledger. The wages will be placed many times over, so this adds up each
// pay period's time records once.
pub fn EmployeeProspect.new(employee: Employee, lines: [Line], policy: Policy) -> EmployeeProspect
    fails TooLarge {
  ranked = employee.ranked_classes(policy)
  by_date = employee.time_records.sorted_by(record => record.date)
  var payslips = List<Payslip>()
  payslips.reserve_exact(employee.wages.size)
  for wage in employee.wages {
    worked = wage.period.overlap(policy.period) else continue
    start = by_date.partition_point(record => record.date < wage.period.first)
    end = by_date.partition_point(record => record.date <= wage.period.last)
    records = by_date[start..end]
    payslips.push(Payslip {
      wage,
      timesheet: Timesheet(wage, worked, records, ranked),
      has_lower_work: records.any(record => record.hours > 0 and record.class != ranked.highest()),
    })
  }

  EmployeeProspect {
    name: employee.name,
    ranked,
    payroll: Totals.of(lines).by_class,
    payslips,
    other_pay: employee.other_pay,
    policy,
  }
}

fn EmployeeProspect.periods_without(self, document: Document) -> List<Period> {
  match document {
    :time_records if @ranked.classes.size == 1 => []
    :time_records => @pay_periods(payslip => payslip.lacks_time_records())
    :hours_paid => @pay_periods(payslip => payslip.hours_paid is :asked_for)
    :overtime_rates => @pay_periods(payslip => payslip.lacks_overtime_rates())
    :receipts =>
      @other_pay.filter(payment => @lacks_receipts(payment)).map(payment => payment.period)
    :certificate => []
  }
}

fn EmployeeProspect.pay_periods(self, is_wanted: fn(Payslip) -> Bool) -> List<Period> {
  @payslips.filter_map(payslip => if is_wanted(payslip) { payslip.wage.period } else { none })
}

fn Payslip.lacks_time_records(self) -> Bool {
  @hours_paid is :not_missing and @wage.has_pay() and @timesheet.unrecorded() != 0
}

fn Payslip.lacks_overtime_rates(self) -> Bool {
  @wage.overtime.any(overtime => overtime.pay > 0 and overtime.multiplier is none)
    and not @was_all_worked_outside()
}

// If so, none of the pay is charged, and no document could make it less.
fn Payslip.was_all_worked_outside(self) -> Bool {
  @timesheet.unrecorded() == 0 and @timesheet.inside.all(hours => hours == 0)
}

fn EmployeeProspect.lacks_receipts(self, payment: OtherPay) -> Bool {
  payment.kind is :expenses
    and payment.period.overlap(@policy.period) is not none
    and (payment.receipts else 0) < payment.amount
}

// Places their pay again, as the audit would with these documents. Time records are taken to show
// that all the hours in question were worked in `shown`, or else in the highest class.
pub fn EmployeeProspect.payroll_with(self, supplied: [Document], shown: Str? = none) -> Payroll
    fails TooLarge {
  class = shown else @ranked.highest()
  var lines = @wage_lines(supplied, class, @policy)
  if not @other_pay.is_empty() {
    followed = @wage_lines(supplied, class, @policy.charging_all_overtime())
    for given in @other_pay {
      var payment = given
      if supplied.has(:receipts) and @lacks_receipts(given) { payment.receipts = given.amount }
      lines.push(payment.place(@name, @ranked, followed, @policy.period))
    }
  }

  Totals.of(lines).by_class
}

fn EmployeeProspect.wage_lines(self, supplied: [Document], class: Str, policy: Policy) -> List<Line>
    fails TooLarge {
  @payslips.map(payslip => {
    earnings = payslip.wage_with(supplied).earnings_under(policy)
    charges = payslip.timesheet_with(supplied, class, @ranked).classify(earnings.counted(), @ranked)
    earnings.line(@name, payslip.wage.period, charges)
  })
}

// What overtime with no stated rate is expected to turn out to be.
const time_and_a_half: Multiplier = 1.5

fn Payslip.wage_with(self, supplied: [Document]) -> Wage {
  var wage = copy @wage
  if supplied.has(:overtime_rates) {
    for edit overtime in wage.overtime {
      overtime.multiplier = overtime.multiplier else time_and_a_half
    }
  }

  wage
}

// The hours paid are taken to be those that were recorded, and time records to show `class`.
fn Payslip.timesheet_with(self, supplied: [Document], class: Str, ranked: Ranking) -> Timesheet {
  var sheet = copy @timesheet
  if supplied.has(:hours_paid) and @hours_paid is :asked_for { sheet.paid = sheet.recorded() }
  if supplied.has(:time_records) and @hours_paid is :not_missing {
    sheet.assumed_class = class

    // Real records would add the hours to those that the class has, which can move an odd cent.
    // Across an end of the policy their dates would also change how much of the pay is inside,
    // which a saving never supposes, so there the hours stay unrecorded.
    if not sheet.crosses_an_end() and sheet.unrecorded() is some(hours) {
      rank = ranked.classes.find(class) else panic("it's one of their classes")
      sheet.inside[rank] += hours
    }
  }

  sheet
}
