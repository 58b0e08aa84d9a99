// The mistakes that keep records from being audited.
part of records

pub type Mistake =
  | listed_twice                       // One entry's certificates wouldn't cover the other's work.
  | unknown_class(Code)                // There's no rate for it.
  | class_not_theirs(Date, Code)       // Their highest rate could be too low.
  | overlapping_wages(Period, Period)  // One time record would support two payments.
  | overlong_day(Date)                 // Such records can't have been kept day by day.
  | repeated_invoice(Text)             // It would be charged twice.
  | disagreeing_certificates(Period)   // One would cover days that the other has canceled.

pub data InvalidRecords { payee: Text, mistake: Mistake }

InvalidRecords is Shown {
  fn text(self) -> Text {
    "{@payee}: " + match @mistake {
      :listed_twice => "is listed twice"
      :unknown_class(code) => "the policy has no class {code}"
      :class_not_theirs(date, code) =>
        "the time record for {date} is in {code}, which isn't one of their classes"
      :overlapping_wages(a, b) => "the wages for {a} and for {b} overlap"
      :overlong_day(date) => "more than 24 hours are recorded on {date}"
      :repeated_invoice(number) => "invoice {number} is listed twice"
      :disagreeing_certificates(period) =>
        "the certificates for {period} disagree about a cancellation"
    }
  }
}

// Fails with the first mistake that it finds.
pub fn Records.check(self, policy: Policy) fails InvalidRecords {
  claim if succeeds {
    every employee in @employees { is_sound(employee, policy) }
  }

  claim if succeeds {
    every subcontractor in @subcontractors {
      policy.classes.has(subcontractor.class) and subcontractor.keeps_cancellations()
    }
  }

  if names.first_repeat(@employees.map(employee => employee.name)) is some(payee) {
    fail InvalidRecords { payee, mistake: :listed_twice }
  }

  if names.first_repeat(@subcontractors.map(subcontractor => subcontractor.name)) is some(payee) {
    fail InvalidRecords { payee, mistake: :listed_twice }
  }

  for employee in @employees {
    if employee_mistake(employee, policy) is some(mistake) {
      fail InvalidRecords { payee: employee.name, mistake }
    }
  }

  for subcontractor in @subcontractors {
    if subcontractor_mistake(subcontractor, policy) is some(mistake) {
      fail InvalidRecords { payee: subcontractor.name, mistake }
    }
  }
}

fn employee_mistake(employee: Employee, policy: Policy) -> Mistake? {
  claim if result is none { is_sound(employee, policy) }

  for code in employee.classes {
    if not policy.classes.has(code) { return :unknown_class(code) }
  }

  prove every code in employee.classes { policy.classes.has(code) }
  var hours_by_date = Map<Date, Hours>()
  for record in employee.time_records {
    if not employee.classes.has(record.class) {
      return :class_not_theirs(record.date, record.class)
    }

    edit hours = hours_by_date.get_or_insert(record.date, 0)
    if record.hours > 24 - hours { return :overlong_day(record.date) }
    hours += record.hours
  }

  (earlier, later) = try first_overlap(employee.wages.map(wage => wage.period))
  :overlapping_wages(earlier, later)
}

fn first_overlap(periods: [Period]) -> (Period, Period)? {
  claim (result is none) == are_apart(periods)

  sorted = periods.sorted_by(period => period.first)
  prove are_apart(sorted) == are_apart(periods)
  for i in 1..sorted.size {
    invariant every j in 0..min(i, sorted.size) {
      every k in 0..j { sorted[k].end() <= sorted[j].start() }
    }

    if sorted[i].first <= sorted[i - 1].last { return (sorted[i - 1], sorted[i]) }
  }

  none
}

fn subcontractor_mistake(subcontractor: Subcontractor, policy: Policy) -> Mistake? {
  claim if result is none {
    policy.classes.has(subcontractor.class) and subcontractor.keeps_cancellations()
  }

  if not policy.classes.has(subcontractor.class) { return :unknown_class(subcontractor.class) }
  if names.first_repeat(subcontractor.invoices.map(invoice => invoice.number)) is some(number) {
    return :repeated_invoice(number)
  }

  :disagreeing_certificates(try first_disagreement(subcontractor.certificates))
}

// Returns a period that two workers' compensation certificates have, with different cancellations.
fn first_disagreement(certificates: [Certificate]) -> Period? {
  var cancellations = Map<Period, Date?>()
  for at, certificate in certificates {
    invariant every earlier in certificates[..at] {
      if earlier.coverage is :workers_compensation {
        cancellations.get(earlier.period) == some(earlier.canceled_from)
      }
    }

    if certificate.coverage is not :workers_compensation { continue }
    first = cancellations.get_or_insert(certificate.period, certificate.canceled_from)
    if first != certificate.canceled_from { return certificate.period }
  }

  none
}
