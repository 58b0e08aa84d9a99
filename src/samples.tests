// Short ways to write the inputs that the tests share. outcomes.tests has ways to read their
// audits.
import time { Date }
import ./employee { Employee }
import ./money { Amount }
import ./other_pay { OtherPay }
import ./period { Period }
import ./policy { Code, Policy, RiskClass }
import ./subcontractor { Certificate, Invoice, Subcontractor }
import ./timesheet { TimeRecord }
import ./wage { Hours, Overtime, Wage }

pub fn date(text: Str) -> Date { Date.read(text) else panic("that's a date") }

pub fn dates(first: Str, last: Str) -> Period { Period { first: date(first), last: date(last) } }

// Day 0 is December 31, 2025, so 1 to 365 are the days of 2026, and 152 is June 1.
pub fn day(number: Int) -> Date {
  date("2025-12-31").plus_days(number) else panic("that's near")
}

pub fn days(first: Int, last: Int) -> Period { Period { first: day(first), last: day(last) } }

// A short period in a short month, so that generated periods often overlap.
pub data Run { first: Offset, extra_days: Offset }
pub type Offset = Int where 0 <= it <= longest_offset
pub const longest_offset = 12

pub fn Run.period(self) -> Period { days(@first, @first + @extra_days) }

pub fn Run.day_list(self) -> List<Int> { List.filled_by(@extra_days + 1, i => @first + i) }

// A policy for 2026, with round rates, no discounts and no minimums.
pub fn plain_policy() -> Policy {
  Policy {
    period: days(1, 365),
    estimated_premium: 1000,
    classes: Map.of_pairs([
      ("rope", RiskClass { name: "Rope work", rate: 20 }),
      ("ground", RiskClass { name: "Ground survey", rate: 5 }),
      ("office", RiskClass { name: "Office", rate: 0.5 }),
    ]),
  }
}

// The policy that the owner's cases use. It's for 2026 too, with no discounts and no minimums.
pub fn owners_policy() -> Policy {
  Policy {
    period: days(1, 365),
    estimated_premium: 500,
    classes: Map.of_pairs([
      ("rope", RiskClass { name: "Rope", rate: 18.5 }),
      ("office", RiskClass { name: "Office", rate: 0.35 }),
    ]),
  }
}

pub fn with_minimum(take policy: Policy, class: Str, minimum: Amount) -> Policy {
  policy.classes[class].minimum = minimum
  policy
}

pub fn ana(
  wages: [Wage],
  time_records: [TimeRecord] = [],
  classes: [Code] = ["rope", "office"],
) -> Employee {
  Employee { name: "Ana", classes: Set.of(classes), wages, time_records }
}

// Ana, in all three classes of the plain policy.
pub fn inspector(wages: [Wage], time_records: [TimeRecord] = []) -> Employee {
  ana(wages, time_records, ["rope", "ground", "office"])
}

// Ana has no time records, and no rate for her overtime.
pub fn undocumented() -> Employee {
  inspector([Wage { ..week(1, 1000, hours: 48), overtime: [Overtime { pay: 300 }] }])
}

// Ana has a week on ropes and then one in the office.
pub fn climber() -> Employee {
  inspector([week(1, hours: 8), week(8, hours: 8)], [worked(1, "rope", 8), worked(8, "office", 8)])
}

// One week's pay, which is all in the highest class for lack of time records.
pub fn unrecorded(name: Str, classes: [Code], regular: Amount) -> Employee {
  Employee { name, classes: Set.of(classes), wages: [week(1, regular)] }
}

// The wages for seven days from `first` on.
pub fn week(first: Int, regular: Amount = 1600, hours: Hours? = none) -> Wage {
  Wage { period: days(first, first + 6), hours, regular }
}

pub fn worked(number: Int, class: Str, hours: Hours) -> TimeRecord {
  TimeRecord { date: day(number), class, hours }
}

// Eight hours on each day from `first` to `last`.
pub fn shifts(first: Int, last: Int, class: Str) -> List<TimeRecord> {
  List.filled_by(last - first + 1, i => worked(first + i, class, 8))
}

// A subcontractor with one invoice and no certificate.
pub fn uninsured(
  name: Str,
  class: Str,
  amount: Amount,
  period: Period = days(1, 10),
) -> Subcontractor {
  Subcontractor { name, class, invoices: [Invoice { number: "1", period, amount }] }
}

// Each invoice is for 10,000.00 of rope work in June.
pub fn rigger(name: Str, numbers: [Text] = [], certificates: [Certificate] = []) -> Subcontractor {
  period = dates("2026-06-01", "2026-06-10")
  invoices = numbers.map(number => Invoice { number, period, amount: 10_000 })
  Subcontractor { name, class: "rope", invoices, certificates }
}

pub fn certificate(period: Period) -> Certificate {
  Certificate { coverage: :workers_compensation, period }
}

pub fn bonus(first: Int, last: Int, amount: Amount) -> OtherPay {
  OtherPay { kind: :bonus, period: days(first, last), amount }
}

pub fn leave(first: Int, last: Int, amount: Amount) -> OtherPay {
  OtherPay { kind: :leave, period: days(first, last), amount }
}

pub fn expenses(first: Int, last: Int, amount: Amount, receipts: Amount? = none) -> OtherPay {
  OtherPay { kind: :expenses, period: days(first, last), amount, receipts }
}

pub fn with_other_pay(employee: Employee, other_pay: [OtherPay]) -> Employee {
  Employee { ..employee, other_pay }
}
