// The firms that the tests in this folder generate, and the policy and records that each stands
// for. Amounts are in cents. Other files here have these jobs:
//
// - model.tests: a plain model of the ledger and the premium, which calls none of the audit's code
// - supplying.tests: what a firm would pay with some documents, found by running the audit again
// - wanted.tests: which documents should be asked for, by those figures
// - against_model.tests, changed_records.tests and advice.tests: the tests
// - search.tests: tests of the advice by a search, on smaller firms of its own
import ../employee { Employee }
import ../ledger { Kind }
import ../money { Amount, Money, Percent }
import ../other_pay { OtherPay }
import ../period { Period }
import ../policy { Band, Credit, Policy, Rate }
import ../records { Records }
import ../samples { Offset, Run, day, days, longest_offset, plain_policy }
import ../subcontractor { Certificate, Invoice, Subcontractor }
import ../timesheet { TimeRecord }
import ../wage { Hours, Multiplier, Overtime, Wage }

// Days go by their numbers. A worker has up to four pay periods, or slips, of four days each, which
// follow each other from day 0. They're numbered from 0 too.
pub const slip_count = 4
pub const slip_numbers: List<Int> = List.filled_by(slip_count, number => number)
pub const slip_days = 4

pub fn first_day(slip_number: Int) -> Int { slip_number * slip_days }

pub fn slip_number_of(day_number: Int) -> Int { day_number / slip_days }

pub fn slip_period(number: Int) -> Period { days(first_day(number), first_day(number + 1) - 1) }

// A Run ends by day 24, so every generated period is well within the days up to this one.
pub const last_day = 30

pub type Class = office | ground | rope

// There are so few that two classes often have the same one.
pub table Risk | cents_per_100: Int {
  low          | 50
  medium       | 500
  high         | 2000
  extreme      | 12_345
  unrated      | 0
}

pub table Extra   | multiplier: Multiplier? | ordinary: (Int, Int) {
  unstated        | none                    | (1, 1)
  time_and_a_half | 1.5                     | (2, 3)
  double_time     | 2                       | (1, 2)
}

// Four days' wages, with the hours recorded on each day.
pub data Slip {
  hours: Offset?,
  regular: u16,
  overtime: (u16, Extra)?,
  recorded: [(Class, Shift)?; slip_days],
}

type Shift = Int where 0 <= it <= 4

// Only expenses use `receipts`.
pub data Payment { kind: Kind, run: Run, cents: u16, receipts: u16? }

pub data Worker {
  classes: (Class, Class, Class),
  slips: [Slip?; slip_count],
  payments: [Payment?; 3],
}

pub data Paper { run: Run, is_right_kind: Bool, canceled_from: Offset? }
pub data Bill { run: Run, labor: u16, materials: u16? }  // Its amount is the two together.

// A subcontractor, with their invoices and certificates.
pub data Contractor { class: Class, invoices: List<Bill>, papers: List<Paper> }

pub data ClassTerms { risk: Risk, minimum: u16? }

pub data Terms {
  run: Run,
  excludes_overtime: Bool,
  classes: [ClassTerms; 3],
  credits: [Percent?; 3],
  bands: [(u8, Percent)?; 3],  // Each starts that many cents after the earliest that it could.
  minimum: u8,
  minimum_labor: Percent?,
}

// A policy's terms, and the firm that it insures.
pub data World { terms: Terms, workers: List<Worker>, contractors: List<Contractor> }

pub fn Worker.does(self, class: Class) -> Bool { [@classes.0, @classes.1, @classes.2].has(class) }

pub fn Terms.cents_per_100(self, class: Class) -> Int { @classes[Int(class)].risk.cents_per_100 }

pub fn Terms.class_minimum(self, class: Class) -> Int { Int(@classes[Int(class)].minimum else 0) }

pub fn Terms.size_bands(self) -> List<Band> {
  var bands = List<Band>(), earliest = 0
  for band in @bands {
    (gap, percent) = band else continue
    bands.push(Band { over: Money.units(earliest + gap), percent })
    earliest += Int(gap) + 1
  }

  bands
}

pub fn World.policy(self) -> Policy {
  var policy = Policy {
    ..plain_policy(),
    period: @terms.run.period(),
    excludes_overtime_premium: @terms.excludes_overtime,
    size_discount: @terms.size_bands(),
    minimum: Money.units(@terms.minimum),
    minimum_labor_percent: @terms.minimum_labor else 0,
  }

  for i, credit in @terms.credits {
    if credit is some(percent) { policy.credits.push(Credit { name: "Credit {i}", percent }) }
  }

  for class in Class.all {
    policy.classes[class.name].rate = Rate.units(100 * @terms.cents_per_100(class))
    policy.classes[class.name].minimum = Money.units(@terms.class_minimum(class))
  }

  policy
}

pub fn World.records(self) -> Records {
  var records = Records {}
  for i, worker in @workers { records.employees.push(worker.employee("Worker {i}")) }
  for i, contractor in @contractors {
    records.subcontractors.push(contractor.subcontractor("Contractor {i}"))
  }

  records
}

fn Worker.employee(self, name: Str) -> Employee {
  var wages = List<Wage>(), time_records = List<TimeRecord>()
  for i, maybe_slip in @slips {
    slip = maybe_slip else continue
    var wage = Wage { period: slip_period(i), regular: Money.units(slip.regular) }
    if slip.hours is some(hours) { wage.hours = Hours(hours) }
    if slip.overtime is some((pay, extra)) {
      wage.overtime.push(Overtime { pay: Money.units(pay), multiplier: extra.multiplier })
    }

    wages.push(wage)
    for j, shift in slip.recorded {
      if shift is some((class, hours)) and @does(class) {
        time_records.push(TimeRecord {
          date: day(first_day(i) + j),
          class: class.name,
          hours: Hours(hours),
        })
      }
    }
  }

  classes: List<Text> = [@classes.0.name, @classes.1.name, @classes.2.name]
  other_pay = @other_pay().map(payment => OtherPay {
    kind: payment.kind,
    period: payment.run.period(),
    amount: Money.units(payment.cents),
    receipts: if payment.kind is :expenses and payment.receipts is some(cents) {
      Amount.units(cents)
    } else {
      none
    },
  })

  Employee { name, classes: Set.of(classes), wages, time_records, other_pay }
}

pub fn Worker.other_pay(self) -> List<Payment> { @payments.filter_map(payment => payment) }

pub fn Bill.cents(self) -> Int { Int(@labor) + Int(@materials else 0) }

// Workers' compensation certificates with one period have to agree, so the first speaks for all.
pub fn Contractor.agreeing_papers(self) -> List<Paper> {
  @papers.map(paper => {
    @papers.first_where(
      first => first.is_right_kind and paper.is_right_kind and first.run == paper.run
    ) else paper
  })
}

fn Contractor.subcontractor(self, name: Str) -> Subcontractor {
  var invoices = List<Invoice>()
  for i, bill in @invoices {
    invoices.push(Invoice {
      number: "{i}",
      period: bill.run.period(),
      amount: Money.units(bill.cents()),
      materials: Money.units(bill.materials else 0),
    })
  }

  certificates = @agreeing_papers().map(paper => Certificate {
    coverage: if paper.is_right_kind { :workers_compensation } else { :general_liability },
    period: paper.run.period(),
    canceled_from: paper.canceled_from.map(number => day(number)),
  })

  Subcontractor { name, class: @class.name, invoices, certificates }
}

// Few generated slips have time records and no hours paid, so this takes the hours off most of
// them.
pub fn World.salaried(self) -> World {
  var world = copy self
  for edit worker in world.workers {
    for edit maybe_slip in worker.slips {
      if edit maybe_slip is some(slip) and slip.regular % 4 != 0 { slip.hours = none }
    }
  }

  world
}

// Whatever its terms, this policy has the middle two slips wholly inside, and an end in each other.
// The first worker has all four, with the hours paid for none.
pub fn World.with_salary_across_ends(
  self,
  slips: [Slip; slip_count],
  first: Edge,
  last: Edge,
) -> World {
  var world = World {
    ..self,
    contractors: @contractors.first_items(1),
    workers: @workers.first_items(1),
  }

  // It ends `last` days into the last slip, or as near to that as the longest Run allows.
  world.terms.run = Run {
    first,
    extra_days: min(first_day(slip_count - 1) + last - 1 - first, longest_offset),
  }

  var worker = Worker {
    classes: (:office, :ground, :rope),
    slips: [none; slip_count],
    payments: @workers.last()?.payments else [none; 3],
  }

  for i, slip in slips { worker.slips[i] = Slip { ..slip, hours: none } }
  world.workers.insert(0, worker)
  world
}

// A number of days that stops short of a whole slip.
pub type Edge = Int where 1 <= it < slip_days
