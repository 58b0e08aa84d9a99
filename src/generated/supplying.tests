// Adds documents to a generated firm's records, to find what the firm would then pay.
//
// This runs the audit, and so isn't independent of how that places pay, which against_model.tests
// checks. It never reads the audit's advice, and the premium is the model's.
import time { Date }
import ../audit
import ../employee { Employee }
import ../ledger { Line }
import ../missing { Request }
import ../money { Amount, Money }
import ../policy { Policy }
import ../prospect { Document }
import ../records { Records }
import ../samples { certificate, day, days }
import ../timesheet { TimeRecord }
import ../wage { Hours, Wage }
import ./firms {
  Class, Payment, Worker, World, first_day, last_day, slip_count, slip_days, slip_number_of,
  slip_period,
}
import ./model {
  Tally, count, count_payment, count_slip, gross_tally, premium_for, slip_days_inside,
}

// A request for the slips with these numbers. Supplying it doesn't read its saving.
pub fn request_for(payee: Str, document: Document, numbers: [Int]) -> Request {
  Request { payee, document, periods: numbers.map(number => slip_period(number)), saving: 0 }
}

pub fn request_for_every_day(payee: Str, document: Document) -> Request {
  Request { payee, document, periods: [days(0, last_day)], saving: 0 }
}

pub fn lists_day(request: Request, date: Date) -> Bool {
  request.periods.any(period => period.first <= date <= period.last)
}

// Adds the document to the records, for just the periods that it was asked for. The time records
// show every hour that was in question as worked in the class `shown`, which no other document
// needs.
pub fn supply(edit records: Records, request: Request, shown: Class? = none) {
  for edit contractor in records.subcontractors {
    if contractor.name == request.payee and request.document is :certificate {
      // A new certificate takes the place of a canceled one with just its dates.
      contractor.certificates.retain(listed => not request.periods.has(listed.period))
      contractor.certificates.extend(request.periods.map(period => certificate(period)))
    }
  }

  for edit employee in records.employees {
    if employee.name != request.payee or request.document is :certificate { continue }
    if request.document is :receipts {
      for edit payment in employee.other_pay {
        if payment.kind is :expenses
            and request.periods.any(period => payment.period.is_within(period)) {
          payment.receipts = payment.amount
        }
      }

      continue
    }

    for edit wage in employee.wages {
      if not lists_day(request, wage.period.first) { continue }
      if request.document is :overtime_rates {
        for edit overtime in wage.overtime { overtime.multiplier = overtime.multiplier else 1.5 }
      } else if request.document is :hours_paid {
        wage.hours = Hours.units(recorded_in(wage, employee.time_records))
      } else {
        class = shown else panic("time records show a class")
        if employee.classes.has(class.name) {
          complete_time_records(edit employee.time_records, edit wage, class)
        }
      }
    }
  }
}

fn recorded_in(wage: Wage, time_records: [TimeRecord]) -> Int {
  time_records
    .filter(record => wage.period.has(record.date.day_number()))
    .sum(record => record.hours.units)
}

fn complete_time_records(edit time_records: List<TimeRecord>, edit wage: Wage, class: Class) {
  recorded = recorded_in(wage, time_records)
  var lacking = (wage.hours else 0).units - recorded
  if lacking == 0 and recorded > 0 { return }
  if lacking <= 0 {
    time_records.retain(record => not wage.period.has(record.date.day_number()))
    wage.hours = 1
    lacking = 100
  }

  time_records.push(TimeRecord {
    date: wage.period.first,
    class: class.name,
    hours: Hours.units(lacking),
  })
}

// Returns the pay once the documents are supplied, with each worker's time records showing the
// class that `hoped` has for them. With no time records, `hoped` may be empty.
pub fn tally_with_classes(world: World, requests: [Request], hoped: [Class]) -> Tally {
  var records = world.records(), tally = Tally()
  for request in requests.filter(each => each.document is :certificate) {
    supply(edit records, request)
  }

  for i, worker in world.workers {
    theirs = requests.filter(request => request.payee == "Worker {i}")
    for request in theirs { supply(edit records, request, hoped.get(i)) }
    if hoped.get(i) is some(class) {
      model_crossing_slips(edit tally, edit records.employees[i], world, worker, theirs, class)
    }
  }

  for class, pay in audit.run(world.policy(), records).totals.by_class {
    count(edit tally, class, pay.units)
  }

  tally
}

// For a pay period that crosses an end of the policy, the hope is only that the pay now charged
// changes class. No real records do just that, so this takes those wages out of the employee's
// records and has the model count them. `theirs` are the worker's documents.
fn model_crossing_slips(
  edit tally: Tally,
  edit employee: Employee,
  world: World,
  worker: Worker,
  theirs: [Request],
  class: Class,
) {
  var modeled = List<Int>()
  for j, maybe_slip in worker.slips {
    var slip = maybe_slip else continue
    asked =
      theirs.filter(request => lists_day(request, day(first_day(j)))).map(each => each.document)
    is_crossing = 0 < slip_days_inside(world.terms, j) < slip_days
    if not (is_crossing and asked.has(:time_records) and worker.does(class)) { continue }
    if asked.has(:overtime_rates) and slip.overtime is some((pay, :unstated)) {
      slip.overtime = (pay, :time_and_a_half)
    }

    employee.wages.retain(wage => wage.period.first != day(first_day(j)))
    count_slip(edit tally, world.terms, worker, j, slip, class)
    modeled.push(j)
  }

  // Then it has to place the other pay too, which may follow them.
  if modeled.is_empty() { return }
  other_pay = replace(edit employee.other_pay, [])
  var wages = List.filled(slip_count, Tally())
  for j in modeled { wages[j] = gross_tally(worker, world.terms, j, class) }
  gross_policy = Policy { ..world.policy(), excludes_overtime_premium: false }
  for line in audit.run(gross_policy, Records { employees: [employee] }).ledger {
    wages[slip_number_of(line.period.start() - day(0).day_number())] = tally_of(line)
  }

  for j, given in worker.other_pay() {
    payment = Payment { ..given, receipts: other_pay[j].receipts.map(amount => u16(amount.units)) }

    count_payment(edit tally, world.terms, worker, payment, wages)
  }
}

pub fn premium_with_classes(world: World, requests: [Request], hoped: [Class]) -> Amount {
  Money.units(premium_for(world.terms, tally_with_classes(world, requests, hoped)))
}

// Any time records all show the class `shown`.
pub fn premium_with(world: World, requests: [Request], shown: Class? = none) -> Amount {
  premium_with_classes(world, requests, world.workers.filter_map(_ => shown))
}

pub fn tally_of(line: Line) -> Tally {
  var tally = Tally()
  for part in line.parts {
    match part.placement {
      :charged(charge) => count(edit tally, charge.class, part.amount.units)
      :excluded(reason) => count(edit tally, reason.name, part.amount.units)
    }
  }

  tally
}
