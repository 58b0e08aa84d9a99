// What the firm supplies at year's end, and the mistakes that keep it from being audited.
import json { Json }
import time { Date }
import unicode
import ./employee { Employee }
import ./period { Period }
import ./policy { Code, Policy }
import ./subcontractor { Subcontractor }
import ./wage { Hours }

pub data Records is Json {
  employees: List<Employee> = [],
  subcontractors: List<Subcontractor> = [],
}

pub spec fn Records.cents(self) -> Int {
  @employees.sum(employee => employee.wages.sum(wage => wage.cents()))
    + @subcontractors.sum(firm => firm.invoices.sum(invoice => invoice.amount.units))
}

pub type Mistake =
  | listed_twice                       // One entry's certificates wouldn't cover the other's work.
  | unknown_class(Code)                // There's no rate for it.
  | class_not_theirs(Date, Code)       // Their highest rate could be too low.
  | overlapping_wages(Period, Period)  // One time record would support two payments.
  | overlong_day(Date)                 // Such records can't have been kept day by day.
  | repeated_invoice(Text)             // It would be charged twice.

pub data InvalidRecords { payee: Text, mistake: Mistake }

InvalidRecords is Shown {
  fn text(self) -> Text {
    "{@payee}: " + match @mistake {
      :listed_twice => "is listed twice"
      :unknown_class(code) => "the policy has no class {code}"
      :class_not_theirs(date, code) =>
        "the time record for {date} is in {code}, which isn't one of their classes"
      :overlapping_wages(a, b) => "the wages for {a} and for {b} overlap"
      :overlong_day(date) => "more than 24 hours are recorded on {date}"
      :repeated_invoice(number) => "invoice {number} is listed twice"
    }
  }
}

// Fails with the first mistake that it finds.
pub fn Records.check(self, policy: Policy) fails InvalidRecords {
  if first_repeat(@employees.map(employee => employee.name)) is some(payee) {
    fail InvalidRecords { payee, mistake: :listed_twice }
  }

  if first_repeat(@subcontractors.map(subcontractor => subcontractor.name)) is some(payee) {
    fail InvalidRecords { payee, mistake: :listed_twice }
  }

  for employee in @employees {
    if employee_mistake(employee, policy) is some(mistake) {
      fail InvalidRecords { payee: employee.name, mistake }
    }
  }

  for subcontractor in @subcontractors {
    if subcontractor_mistake(subcontractor, policy) is some(mistake) {
      fail InvalidRecords { payee: subcontractor.name, mistake }
    }
  }
}

fn employee_mistake(employee: Employee, policy: Policy) -> Mistake? {
  for code in employee.classes {
    if not policy.classes.has(code) { return :unknown_class(code) }
  }

  var hours_by_date = Map<Date, Hours>()
  for record in employee.time_records {
    if not employee.classes.has(record.class) {
      return :class_not_theirs(record.date, record.class)
    }

    edit hours = hours_by_date.get_or_insert(record.date, 0)
    if record.hours > 24 - hours { return :overlong_day(record.date) }
    hours += record.hours
  }

  periods = employee.wages.map(wage => wage.period).sorted_by(period => period.first)
  for i in 1..periods.size {
    if periods[i].first <= periods[i - 1].last {
      return :overlapping_wages(periods[i - 1], periods[i])
    }
  }

  none
}

fn subcontractor_mistake(subcontractor: Subcontractor, policy: Policy) -> Mistake? {
  if not policy.classes.has(subcontractor.class) { return :unknown_class(subcontractor.class) }
  :repeated_invoice(try first_repeat(subcontractor.invoices.map(invoice => invoice.number)))
}

// Ignores case, and spaces at either end.
fn first_repeat(names: [Text]) -> Text? {
  var seen = Set<Text>()
  for name in names {
    if not seen.add(unicode.name_key(name)) { return name }
  }

  none
}
