// What the firm supplies at year's end, and the mistakes that keep it from being audited.
import json { Json }
import time { Date }
import unicode
import ./employee { Employee }
import ./period { Period }
import ./policy { Code, Policy }
import ./subcontractor { Certificate, Subcontractor }
import ./wage { Hours }

pub data Records is Json {
  employees: List<Employee> = [],
  subcontractors: List<Subcontractor> = [],
}

pub spec fn Records.cents(self) -> Int {
  @employees.sum(employee => employee.cents())
    + @subcontractors.sum(firm => firm.invoices.sum(invoice => invoice.amount.units))
}

// Where a payee's lines begin, in a ledger that has the employees' and then the subcontractors'.
pub spec fn Records.lines_before_employee(self, index: Int) -> Int {
  @employees[..index].sum(employee => employee.line_count())
}

pub spec fn Records.lines_before_firm(self, index: Int) -> Int {
  @lines_before_employee(@employees.size) + @subcontractors[..index].sum(firm => firm.invoices.size)
}

pub type Mistake =
  | listed_twice                       // One entry's certificates wouldn't cover the other's work.
  | unknown_class(Code)                // There's no rate for it.
  | class_not_theirs(Date, Code)       // Their highest rate could be too low.
  | overlapping_wages(Period, Period)  // One time record would support two payments.
  | overlong_day(Date)                 // Such records can't have been kept day by day.
  | repeated_invoice(Text)             // It would be charged twice.
  | disagreeing_certificates(Period)   // One would cover days that the other has canceled.

pub data InvalidRecords { payee: Text, mistake: Mistake }

InvalidRecords is Shown {
  fn text(self) -> Text {
    "{@payee}: " + match @mistake {
      :listed_twice => "is listed twice"
      :unknown_class(code) => "the policy has no class {code}"
      :class_not_theirs(date, code) =>
        "the time record for {date} is in {code}, which isn't one of their classes"
      :overlapping_wages(a, b) => "the wages for {a} and for {b} overlap"
      :overlong_day(date) => "more than 24 hours are recorded on {date}"
      :repeated_invoice(number) => "invoice {number} is listed twice"
      :disagreeing_certificates(period) =>
        "the certificates for {period} disagree about a cancellation"
    }
  }
}

// Every class has a rate, and no time record could support the wrong class or two payments.
pub spec fn is_sound(employee: Employee, policy: Policy) -> Bool {
  (every code in employee.classes { policy.classes.has(code) })
    and employee.records_are_in_own_classes()
    and are_apart(employee.wages.map(wage => wage.period))
}

spec fn are_apart(periods: [Period]) -> Bool {
  every j in 0..periods.size {
    every i in 0..j { periods[i].days_in(periods[j]) == 0 }
  }
}

// Fails with the first mistake that it finds.
pub fn Records.check(self, policy: Policy) fails InvalidRecords {
  claim if succeeds {
    every employee in @employees { is_sound(employee, policy) }
  }

  claim if succeeds {
    every firm in @subcontractors {
      policy.classes.has(firm.class) and firm.keeps_cancellations()
    }
  }

  if first_repeat(@employees.map(employee => employee.name)) is some(payee) {
    fail InvalidRecords { payee, mistake: :listed_twice }
  }

  if first_repeat(@subcontractors.map(subcontractor => subcontractor.name)) is some(payee) {
    fail InvalidRecords { payee, mistake: :listed_twice }
  }

  for employee in @employees {
    if employee_mistake(employee, policy) is some(mistake) {
      fail InvalidRecords { payee: employee.name, mistake }
    }
  }

  for subcontractor in @subcontractors {
    if subcontractor_mistake(subcontractor, policy) is some(mistake) {
      fail InvalidRecords { payee: subcontractor.name, mistake }
    }
  }
}

fn employee_mistake(employee: Employee, policy: Policy) -> Mistake? {
  claim if result is none { is_sound(employee, policy) }

  for code in employee.classes {
    if not policy.classes.has(code) { return :unknown_class(code) }
  }

  prove every code in employee.classes { policy.classes.has(code) }
  var hours_by_date = Map<Date, Hours>()
  for record in employee.time_records {
    if not employee.classes.has(record.class) {
      return :class_not_theirs(record.date, record.class)
    }

    edit hours = hours_by_date.get_or_insert(record.date, 0)
    if record.hours > 24 - hours { return :overlong_day(record.date) }
    hours += record.hours
  }

  (earlier, later) = try first_overlap(employee.wages.map(wage => wage.period))
  :overlapping_wages(earlier, later)
}

fn first_overlap(periods: [Period]) -> (Period, Period)? {
  claim (result is none) == are_apart(periods)

  sorted = periods.sorted_by(period => period.first)
  prove are_apart(sorted) == are_apart(periods)
  for i in 1..sorted.size {
    invariant every j in 0..min(i, sorted.size) {
      every k in 0..j { sorted[k].end() <= sorted[j].start() }
    }

    if sorted[i].first <= sorted[i - 1].last { return (sorted[i - 1], sorted[i]) }
  }

  none
}

fn subcontractor_mistake(subcontractor: Subcontractor, policy: Policy) -> Mistake? {
  claim if result is none {
    policy.classes.has(subcontractor.class) and subcontractor.keeps_cancellations()
  }

  if not policy.classes.has(subcontractor.class) { return :unknown_class(subcontractor.class) }
  if first_repeat(subcontractor.invoices.map(invoice => invoice.number)) is some(number) {
    return :repeated_invoice(number)
  }

  :disagreeing_certificates(try first_disagreement(subcontractor.certificates))
}

// Returns a period that two workers' compensation certificates have, with different cancellations.
fn first_disagreement(certificates: [Certificate]) -> Period? {
  var cancellations = Map<Period, Date?>()
  for at, certificate in certificates {
    invariant every earlier in certificates[..at] {
      if earlier.coverage is :workers_compensation {
        cancellations.get(earlier.period) == some(earlier.canceled_from)
      }
    }

    if certificate.coverage is not :workers_compensation { continue }
    first = cancellations.get_or_insert(certificate.period, certificate.canceled_from)
    if first != certificate.canceled_from { return certificate.period }
  }

  none
}

fn first_repeat(names: [Text]) -> Text? {
  var seen = Set<Text>()
  for name in names {
    if not seen.add(comparison_key(name)) { return name }
  }

  none
}

const dot_above: Char = '\u{307}'

// Ignores invisible characters, case, lookalikes, and white space at either end. Any other run of
// white space counts as one space. Accents still count.
fn comparison_key(name: Str) -> Text {
  var visible = ""
  for character in name.chars {
    if not unicode.is_default_ignorable(character) { visible.push_char(character) }
  }

  // With accents apart from their letters, İ is an i and then a dot, perhaps after other marks.
  folded = unicode.nfd(unicode.name_key(unicode.words(visible).join(" ")))
  var key = "", is_on_i = false
  for character in folded.chars {
    plain = plain_form(character)
    if unicode.category(plain) is not :nonspacing_mark { is_on_i = plain == 'i' }
    if not (is_on_i and plain == dot_above) { key.push_char(plain) }
  }

  key
}

fn plain_form(character: Char) -> Char {
  match character {
    'ı' => 'i'
    '\u{2010}'..='\u{2015}' | '\u{2212}' => '-'  // The hyphens and dashes, and the minus sign.
    '‘' | '’' => '\''
    else => character
  }
}
