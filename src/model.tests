// Tries whole audits of generated firms, against a plain model that calls none of the audit's code.
// The model works in cents, one day at a time.
import time { Date }
import ./audit
import ./employee { Employee }
import ./ledger { Charge, Kind, Line }
import ./missing { Missing, Request }
import ./money { Amount, Money, Percent }
import ./other_pay { OtherPay }
import ./period { Period }
import ./policy { Band, Credit, Policy, Rate }
import ./prospect { Document }
import ./records { InvalidRecords, Records }
import ./report
import ./samples { Offset, Run, certificate, day, days, longest_offset, plain_policy }
import ./subcontractor { Certificate, Invoice, Subcontractor }
import ./timesheet { TimeRecord }
import ./wage { Hours, Multiplier, Overtime, Wage }

// Days go by their numbers. A worker has up to four pay periods, or slips, of four days each, which
// follow each other from day 0. They're numbered from 0 too.
const slip_count = 4
const slip_numbers: List<Int> = List.filled_by(slip_count, number => number)
const slip_days = 4

fn first_day(slip_number: Int) -> Int { slip_number * slip_days }

fn slip_number_of(day_number: Int) -> Int { day_number / slip_days }

fn slip_period(number: Int) -> Period { days(first_day(number), first_day(number + 1) - 1) }

// A Run ends by day 24, so every generated period is well within the days up to this one.
const last_day = 30

type Class = office | ground | rope

// There are so few that two classes often have the same one.
table Risk | cents_per_100: Int {
  low      | 50
  medium   | 500
  high     | 2000
  extreme  | 12_345
  unrated  | 0
}

table Extra       | multiplier: Multiplier? | ordinary: (Int, Int) {
  unstated        | none                    | (1, 1)
  time_and_a_half | 1.5                     | (2, 3)
  double_time     | 2                       | (1, 2)
}

// Four days' wages, with the hours recorded on each day.
data Slip {
  hours: Offset?,
  regular: u16,
  overtime: (u16, Extra)?,
  recorded: [(Class, Shift)?; slip_days],
}

type Shift = Int where 0 <= it <= 4
data Payment { kind: Kind, run: Run, cents: u16, receipts: u16? }  // Only expenses use `receipts`.
data Worker { classes: (Class, Class, Class), slips: [Slip?; slip_count], payments: [Payment?; 3] }
data Paper { run: Run, is_right_kind: Bool, canceled_from: Offset? }
data Bill { run: Run, labor: u16, materials: u16? }  // Its amount is the two together.

// A subcontractor, with their invoices and certificates.
data Contractor { class: Class, invoices: List<Bill>, papers: List<Paper> }

data ClassTerms { risk: Risk, minimum: u16? }

data Terms {
  run: Run,
  excludes_overtime: Bool,
  classes: [ClassTerms; 3],
  credits: [Percent?; 3],
  bands: [(u8, Percent)?; 3],  // Each starts that many cents after the earliest that it could.
  minimum: u8,
  minimum_labor: Percent?,
}

// A policy's terms, and the firm that it insures.
data World { terms: Terms, workers: List<Worker>, contractors: List<Contractor> }

fn Worker.does(self, class: Class) -> Bool { [@classes.0, @classes.1, @classes.2].has(class) }

fn Terms.cents_per_100(self, class: Class) -> Int { @classes[Int(class)].risk.cents_per_100 }

fn Terms.class_minimum(self, class: Class) -> Int { Int(@classes[Int(class)].minimum else 0) }

// From the lowest to the highest.
fn Terms.ranked(self) -> List<Class> {
  Class.all.sorted_by(class => (@cents_per_100(class), @class_minimum(class), class.name))
}

fn Terms.size_bands(self) -> List<Band> {
  var bands = List<Band>(), earliest = 0
  for band in @bands {
    (gap, percent) = band else continue
    bands.push(Band { over: Money.units(earliest + gap), percent })
    earliest += Int(gap) + 1
  }

  bands
}

fn World.policy(self) -> Policy {
  var policy = Policy {
    ..plain_policy(),
    period: @terms.run.period(),
    excludes_overtime_premium: @terms.excludes_overtime,
    size_discount: @terms.size_bands(),
    minimum: Money.units(@terms.minimum),
    minimum_labor_percent: @terms.minimum_labor else 0,
  }

  for i, credit in @terms.credits {
    if credit is some(percent) { policy.credits.push(Credit { name: "Credit {i}", percent }) }
  }

  for class in Class.all {
    policy.classes[class.name].rate = Rate.units(100 * @terms.cents_per_100(class))
    policy.classes[class.name].minimum = Money.units(@terms.class_minimum(class))
  }

  policy
}

fn World.records(self) -> Records {
  var records = Records {}
  for i, worker in @workers { records.employees.push(worker.employee("Worker {i}")) }
  for i, contractor in @contractors {
    records.subcontractors.push(contractor.subcontractor("Contractor {i}"))
  }

  records
}

fn Worker.employee(self, name: Str) -> Employee {
  var wages = List<Wage>(), time_records = List<TimeRecord>()
  for i, maybe_slip in @slips {
    slip = maybe_slip else continue
    var wage = Wage { period: slip_period(i), regular: Money.units(slip.regular) }
    if slip.hours is some(hours) { wage.hours = Hours(hours) }
    if slip.overtime is some((pay, extra)) {
      wage.overtime.push(Overtime { pay: Money.units(pay), multiplier: extra.multiplier })
    }

    wages.push(wage)
    for j, shift in slip.recorded {
      if shift is some((class, hours)) and @does(class) {
        time_records.push(TimeRecord {
          date: day(first_day(i) + j),
          class: class.name,
          hours: Hours(hours),
        })
      }
    }
  }

  classes: List<Text> = [@classes.0.name, @classes.1.name, @classes.2.name]
  other_pay = @other_pay().map(payment => OtherPay {
    kind: payment.kind,
    period: payment.run.period(),
    amount: Money.units(payment.cents),
    receipts: if payment.kind is :expenses and payment.receipts is some(cents) {
      Amount.units(cents)
    } else {
      none
    },
  })

  Employee { name, classes: Set.of(classes), wages, time_records, other_pay }
}

fn Worker.other_pay(self) -> List<Payment> { @payments.filter_map(payment => payment) }

fn Bill.cents(self) -> Int { Int(@labor) + Int(@materials else 0) }

// Workers' compensation certificates with one period have to agree, so the first speaks for all.
fn Contractor.agreeing_papers(self) -> List<Paper> {
  @papers.map(paper => {
    @papers.first_where(
      first => first.is_right_kind and paper.is_right_kind and first.run == paper.run
    ) else paper
  })
}

fn Contractor.subcontractor(self, name: Str) -> Subcontractor {
  var invoices = List<Invoice>()
  for i, bill in @invoices {
    invoices.push(Invoice {
      number: "{i}",
      period: bill.run.period(),
      amount: Money.units(bill.cents()),
      materials: Money.units(bill.materials else 0),
    })
  }

  certificates = @agreeing_papers().map(paper => Certificate {
    coverage: if paper.is_right_kind { :workers_compensation } else { :general_liability },
    period: paper.run.period(),
    canceled_from: paper.canceled_from.map(number => day(number)),
  })

  Subcontractor { name, class: @class.name, invoices, certificates }
}

// Cents, by the name of a class or of a reason for exclusion.
type Tally = Map<Text, Int>

fn count(edit tally: Tally, name: Str, cents: Int) {
  if cents > 0 { tally.get_or_insert(name, 0) += cents }
}

fn count_invoice(edit tally: Tally, terms: Terms, contractor: Contractor, bill: Bill) {
  // Materials count as labor, a cent at a time, until there's enough.
  var cents = Int(bill.labor)
  while cents * 10_000 < bill.cents() * (terms.minimum_labor else 0).units { cents += 1 }

  run = bill.run
  papers = contractor.agreeing_papers()
  inside = run.day_list().filter(number => terms.run.day_list().has(number))
  uninsured = inside.filter(number => not papers.any(paper => {
    paper.is_right_kind
      and paper.run.day_list().has(number)
      and not (paper.canceled_from is some(canceled) and canceled <= number)
  }))

  cents_inside = cents * inside.size / run.day_list().size
  cents_charged = cents * uninsured.size / run.day_list().size
  count(edit tally, contractor.class.name, cents_charged)
  count(edit tally, "insured", cents_inside - cents_charged)
  count(edit tally, "outside_policy", cents - cents_inside)
  count(edit tally, "materials", bill.cents() - cents)
}

fn Terms.days_inside(self, slip_number: Int) -> Int {
  @run.day_list().count(number => slip_number_of(number) == slip_number)
}

// Pay inside the policy that no record supports is counted in `assumed`.
fn count_slip(
  edit tally: Tally,
  terms: Terms,
  worker: Worker,
  number: Int,
  slip: Slip,
  assumed: Class,
) {
  var cents = Int(slip.regular)
  if slip.overtime is some((pay, extra)) {
    ordinary = if terms.excludes_overtime {
      (Int(pay) * extra.ordinary.0).ceil_div(extra.ordinary.1)
    } else {
      Int(pay)
    }

    cents += ordinary
    count(edit tally, "overtime_premium", pay - ordinary)
  }

  // The hours outside come first, and then the classes from the lowest rate, as they do in a tie.
  var hours_by_name = Map<Text, Int>.of_pairs([("outside_policy", 0)])
  for class in terms.ranked() { hours_by_name[class.name] = 0 }
  for i, shift in slip.recorded {
    if shift is some((class, hours)) and worker.does(class) {
      is_inside = terms.run.day_list().has(first_day(number) + i)
      hours_by_name[if is_inside { class.name } else { "outside_policy" }] += hours
    }
  }

  paid = slip.hours else 0
  recorded = hours_by_name.values().sum()
  var unrecorded_cents = cents
  if paid > 0 and recorded <= paid {
    shares = shares_of(cents, hours_by_name.values() + [paid - recorded])
    for i, name in hours_by_name.keys() { count(edit tally, name, shares[i]) }
    unrecorded_cents = shares[shares.size - 1]
  }

  inside = unrecorded_cents * terms.days_inside(number) / slip_days
  count(edit tally, assumed.name, inside)
  count(edit tally, "outside_policy", unrecorded_cents - inside)
}

// Each gets its whole cents, and the odd ones go to those that lost the most by that.
fn shares_of(cents: Int, hours: [Int]) -> List<Int> {
  paid = hours.sum()
  var shares = hours.map(each => cents * each / paid)
  by_loss = List.filled_by(hours.size, i => i).sorted_by(i => -(cents * hours[i] % paid))
  odd_cents = cents - shares.sum()
  for i in by_loss[..odd_cents] { shares[i] += 1 }
  shares
}

fn Worker.highest(self, terms: Terms) -> Class {
  terms.ranked().last_where(class => @does(class)) else panic("they have a class")
}

// What a slip's wages would be, if the policy excluded no overtime premium.
fn Worker.gross_tally(self, terms: Terms, number: Int, assumed: Class) -> Tally {
  var tally = Tally()
  if @slips[number] is some(slip) {
    count_slip(edit tally, Terms { ..terms, excludes_overtime: false }, self, number, slip, assumed)
  }

  tally
}

fn Worker.gross_tallies(self, terms: Terms) -> List<Tally> {
  slip_numbers.map(number => @gross_tally(terms, number, @highest(terms)))
}

fn Payment.days_inside(self, terms: Terms) -> List<Int> {
  @run.day_list().filter(number => terms.run.day_list().has(number))
}

// The cents in each class from the lowest, in those of the four slips' `wages` that it follows.
fn Payment.followed(self, terms: Terms, wages: [Tally]) -> List<Int> {
  numbers = slip_numbers.filter(number => {
    @kind is :leave or @days_inside(terms).any(each => slip_number_of(each) == number)
  })

  terms.ranked().map(class => numbers.sum(number => wages[number].get(class.name) else 0))
}

fn count_payment(
  edit tally: Tally,
  terms: Terms,
  worker: Worker,
  payment: Payment,
  wages: [Tally],
) {
  var cents = Int(payment.cents)
  if payment.kind is :severance { return count(edit tally, "severance", cents) }
  if payment.kind is :expenses {
    shown = min(cents, Int(payment.receipts else 0))
    count(edit tally, "expenses", shown)
    cents -= shown
  }

  charge = cents * payment.days_inside(terms).size / payment.run.day_list().size
  count(edit tally, "outside_policy", cents - charge)
  followed = payment.followed(terms, wages)
  if followed.sum() == 0 { return count(edit tally, worker.highest(terms).name, charge) }
  for i, share in shares_of(charge, followed) { count(edit tally, terms.ranked()[i].name, share) }
}

fn World.tally(self) -> Tally {
  var tally = Tally()
  for worker in @workers {
    highest = worker.highest(@terms)
    for i, slip in worker.slips {
      if slip is some(given) { count_slip(edit tally, @terms, worker, i, given, highest) }
    }

    for payment in worker.other_pay() {
      count_payment(edit tally, @terms, worker, payment, worker.gross_tallies(@terms))
    }
  }

  for contractor in @contractors {
    for bill in contractor.invoices { count_invoice(edit tally, @terms, contractor, bill) }
  }

  tally
}

fn per_10_000(cents: Int, parts: Int) -> Int { (cents * parts + 5000) / 10_000 }

fn Terms.premium(self, tally: Tally) -> Int {
  var cents =
    Class.all.sum(class => per_10_000(tally.get(class.name) else 0, @cents_per_100(class)))
  for credit in @credits { cents -= per_10_000(cents, (credit else 0).units) }

  bands = @size_bands()
  var size_discount = 0
  for i, band in bands {
    top = if bands.get(i + 1) is some(next) { min(next.over.units, cents) } else { cents }
    size_discount += per_10_000(max(top - band.over.units, 0), band.percent.units)
  }

  cents -= size_discount
  for class in Class.all {
    if tally.has(class.name) { cents = max(cents, @class_minimum(class)) }
  }

  max(cents, Int(@minimum))
}

test "an audit agrees with the model" (world: World) {
  result = audit.run(world.policy(), world.records())
  var tally = Tally()
  for class, pay in result.totals.by_class { count(edit tally, class, pay.units) }
  for reason, pay in result.totals.excluded { count(edit tally, reason.name, pay.units) }
  expect tally == world.tally()
  expect result.premium.total.units == world.terms.premium(tally)
  for class in result.premium.classes { expect class.pay.units == (tally.get(class.class) else 0) }
}

// Whether the words that say why the pay is in its class are true.
fn Charge.is_true_of(self, employee: Employee, wage: Wage) -> Bool {
  records = employee.time_records.filter(record => wage.period.has(record.date.day_number()))
  recorded = records.sum(record => record.hours.units)
  match @basis {
    :only_class => employee.classes.keys() == [@class]
    :time_records => records.any(record => record.class == @class and record.hours > 0)
    :unrecorded_hours => recorded == 0 or (wage.hours is some(paid) and recorded < paid.units)
    :conflicting_records => wage.hours is some(paid) and recorded > paid.units
    :unstated_hours => wage.hours is none
    :uninsured_days | :as_wages | :no_wages => false
  }
}

test "a wage's line has its payee and dates, and a true reason for each charge" (world: World) {
  records = world.records()
  lines = audit.run(world.policy(), records).ledger
  var at = 0
  for employee in records.employees {
    for wage in employee.wages {
      expect lines[at].payee == employee.name and lines[at].period == wage.period
      for part in lines[at].parts {
        if part.placement is :charged(charge) { expect charge.is_true_of(employee, wage) }
      }

      at += 1
    }

    at += employee.other_pay.size
  }
}

fn tally_of(line: Line) -> Tally {
  var tally = Tally()
  for part in line.parts {
    match part.placement {
      :charged(charge) => count(edit tally, charge.class, part.amount.units)
      :excluded(reason) => count(edit tally, reason.name, part.amount.units)
    }
  }

  tally
}

test "each line for other pay agrees with the model, and gives a true reason" (world: World) {
  terms = world.terms
  order: List<Text> =
    terms.ranked().map(class => class.name) + ["severance", "expenses", "outside_policy"]
  lines = audit.run(world.policy(), world.records()).ledger
  for i, worker in world.workers {
    theirs = lines.filter(line => line.payee == "Worker {i}")[
      worker.slips.count(slip => slip is not none)..
    ]
    expect theirs.size == worker.other_pay().size
    wages = worker.gross_tallies(terms)
    for j, payment in worker.other_pay() {
      line = theirs[j]
      var tally = Tally()
      count_payment(edit tally, terms, worker, payment, wages)
      expect line.kind == payment.kind and line.period == payment.run.period()
      expect tally_of(line) == tally
      expect tally_of(line).keys() == order.filter(name => tally.has(name))

      inside = payment.days_inside(terms)
      for part in line.parts {
        :charged(charge) = part.placement else continue
        expect charge.days == [days(inside[0], inside[inside.size - 1])]
        expect charge.basis
          == if Class.all.count(class => worker.does(class)) == 1 {
            :only_class
          } else if payment.followed(terms, wages).sum() == 0 {
            :no_wages
          } else {
            :as_wages
          }
      }
    }
  }
}

test "each invoice's line agrees with the model, part by part" (
  terms: Terms,
  contractor: Contractor,
) {
  world = World { terms, workers: [], contractors: [contractor] }
  lines = audit.run(world.policy(), world.records()).ledger
  for i, bill in contractor.invoices {
    var tally = Tally()
    count_invoice(edit tally, terms, contractor, bill)
    expect lines[i].pay.units == bill.cents() and lines[i].parts.size == tally.size
    expect tally_of(lines[i]) == tally and tally_of(lines[i]).keys() == tally.keys()
  }
}

test "listing a certificate again changes nothing, or is refused if the two disagree" (
  terms: Terms,
  contractor: Contractor,
  pick: u8,
  place: u8,
  canceled_from: Offset?,
) {
  if contractor.papers.is_empty() { return }
  world = World { terms, workers: [], contractors: [contractor] }
  var records = world.records()
  edit certificates = records.subcontractors[0].certificates
  listed = certificates[Int(pick) % certificates.size]
  again = Certificate { ..listed, canceled_from: canceled_from.map(number => day(number)) }
  certificates.insert(Int(place) % (contractor.papers.size + 1), again)
  if again != listed and listed.coverage is :workers_compensation {
    expect audit.run(world.policy(), records) fails InvalidRecords { payee: "Contractor 0", .. }
  } else {
    expect audit.run(world.policy(), records) == audit.run(world.policy(), world.records())
  }
}

test "without materials, the minimum for labor changes nothing" (world: World, percent: Percent) {
  var records = world.records()
  for edit contractor in records.subcontractors {
    for edit invoice in contractor.invoices { invoice.materials = 0 }
  }

  expect audit.run(Policy { ..world.policy(), minimum_labor_percent: percent }, records)
    == audit.run(Policy { ..world.policy(), minimum_labor_percent: 0 }, records)
}

test "listing other pay changes no line for a wage or an invoice" (world: World) {
  var records = world.records()
  lines = audit.run(world.policy(), records).ledger
  for edit employee in records.employees { employee.other_pay.clear() }
  expect audit.run(world.policy(), records).ledger == lines.filter(line => line.kind is none)
}

test "giving an overtime rate never shifts other pay" (world: World) {
  var records = world.records()
  before = audit.run(world.policy(), records).ledger.filter(line => line.kind is not none)
  for i in 0..world.workers.size {
    supply(edit records, request_for("Worker {i}", :overtime_rates, slip_numbers))
  }

  expect audit.run(world.policy(), records).ledger.filter(line => line.kind is not none) == before
}

test "the order of the records changes no amount" (world: World) {
  var records = world.records()
  records.employees.reverse()
  records.subcontractors.reverse()
  for edit employee in records.employees {
    employee.classes = Set.of(employee.classes.keys().reversed())
    employee.wages.reverse()
    employee.time_records.reverse()
    employee.other_pay.reverse()
  }

  for edit contractor in records.subcontractors {
    contractor.invoices.reverse()
    contractor.certificates.reverse()
  }

  expect audit.run(world.policy(), records).premium
    == audit.run(world.policy(), world.records()).premium
}

fn Request.includes(self, date: Date) -> Bool {
  @periods.any(period => period.first <= date <= period.last)
}

// Adds the document to the records, for just the periods that it was asked for. The time records
// show every hour that was in question as worked in the class `shown`, which no other document
// needs.
fn supply(edit records: Records, request: Request, shown: Class? = none) {
  for edit contractor in records.subcontractors {
    if contractor.name == request.payee and request.document is :certificate {
      // A new certificate takes the place of a canceled one with just its dates.
      contractor.certificates.retain(listed => not request.periods.has(listed.period))
      contractor.certificates.extend(request.periods.map(period => certificate(period)))
    }
  }

  for edit employee in records.employees {
    if employee.name != request.payee or request.document is :certificate { continue }
    if request.document is :receipts {
      for edit payment in employee.other_pay {
        if payment.kind is :expenses
            and request.periods.any(period => payment.period.is_within(period)) {
          payment.receipts = payment.amount
        }
      }

      continue
    }

    for edit wage in employee.wages {
      if not request.includes(wage.period.first) { continue }
      if request.document is :overtime_rates {
        for edit overtime in wage.overtime { overtime.multiplier = overtime.multiplier else 1.5 }
      } else if request.document is :hours_paid {
        wage.hours = Hours.units(recorded_in(wage, employee.time_records))
      } else {
        class = shown else panic("time records show a class")
        if employee.classes.has(class.name) {
          complete_time_records(edit employee.time_records, edit wage, class)
        }
      }
    }
  }
}

fn recorded_in(wage: Wage, time_records: [TimeRecord]) -> Int {
  time_records
    .filter(record => wage.period.has(record.date.day_number()))
    .sum(record => record.hours.units)
}

fn complete_time_records(edit time_records: List<TimeRecord>, edit wage: Wage, class: Class) {
  recorded = recorded_in(wage, time_records)
  var lacking = (wage.hours else 0).units - recorded
  if lacking == 0 and recorded > 0 { return }
  if lacking <= 0 {
    time_records.retain(record => not wage.period.has(record.date.day_number()))
    wage.hours = 1
    lacking = 100
  }

  time_records.push(TimeRecord {
    date: wage.period.first,
    class: class.name,
    hours: Hours.units(lacking),
  })
}

// Returns the pay once the documents are supplied, with each worker's time records showing the
// class that `hoped` has for them. It may be empty if there are no time records.
fn tally_with_classes(world: World, requests: [Request], hoped: [Class]) -> Tally {
  var records = world.records(), tally = Tally()
  for request in requests.filter(each => each.document is :certificate) {
    supply(edit records, request)
  }

  for i, worker in world.workers {
    theirs = requests.filter(request => request.payee == "Worker {i}")
    for request in theirs { supply(edit records, request, hoped.get(i)) }
    class = hoped.get(i) else continue

    // For a pay period that crosses an end of the policy, the hope is only that the pay now charged
    // changes class. No real records do just that, so the model places those wages.
    var modeled = List<Int>()
    for j, maybe_slip in worker.slips {
      var slip = maybe_slip else continue
      asked =
        theirs.filter(request => request.includes(day(first_day(j)))).map(each => each.document)
      is_crossing = 0 < world.terms.days_inside(j) < slip_days
      if not (is_crossing and asked.has(:time_records) and worker.does(class)) { continue }
      if asked.has(:overtime_rates) and slip.overtime is some((pay, :unstated)) {
        slip.overtime = (pay, :time_and_a_half)
      }

      records.employees[i].wages.retain(wage => wage.period.first != day(first_day(j)))
      count_slip(edit tally, world.terms, worker, j, slip, class)
      modeled.push(j)
    }

    // Then it has to place the other pay too, which may follow them.
    if modeled.is_empty() { continue }
    other_pay = replace(edit records.employees[i].other_pay, [])
    var wages = List.filled(slip_count, Tally())
    for j in modeled { wages[j] = worker.gross_tally(world.terms, j, class) }
    gross_policy = Policy { ..world.policy(), excludes_overtime_premium: false }
    for line in audit.run(gross_policy, Records { employees: [records.employees[i]] }).ledger {
      wages[slip_number_of(line.period.start() - day(0).day_number())] = tally_of(line)
    }

    for j, given in worker.other_pay() {
      payment = Payment {
        ..given,
        receipts: other_pay[j].receipts.map(amount => u16(amount.units)),
      }

      count_payment(edit tally, world.terms, worker, payment, wages)
    }
  }

  for class, pay in audit.run(world.policy(), records).totals.by_class {
    count(edit tally, class, pay.units)
  }

  tally
}

fn premium_with_classes(world: World, requests: [Request], hoped: [Class]) -> Amount {
  Money.units(world.terms.premium(tally_with_classes(world, requests, hoped)))
}

// Any time records all show the class `shown`.
fn premium_with(world: World, requests: [Request], shown: Class? = none) -> Amount {
  premium_with_classes(world, requests, world.workers.filter_map(_ => shown))
}

test "supplying a document saves what the audit said that it would" (world: World) {
  result = audit.run(world.policy(), world.records())
  for request in result.missing.documents {
    best = Class.all.map(class => premium_with(world, [request], class)).min()
      else panic("there are classes")
    expect result.premium.total - best == request.saving
  }
}

fn Terms.lowest_that_could_help(self, worker: Worker, premium: Amount) -> Class? {
  @ranked().first_where(class => worker.does(class) and @class_minimum(class) < premium.units)
}

// Each worker's lowest-rated class with a minimum of at most `ceiling`, or else their nearest.
fn World.classes_under(self, ceiling: Int) -> List<Class> {
  @workers.map(worker => {
    theirs = @terms.ranked().filter(class => worker.does(class))
    theirs.min_by(class => max(@terms.class_minimum(class), ceiling))
      else panic("they have a class")
  })
}

// The classes that have hours in a slip with some pay, a day inside the policy and no hours paid.
fn Worker.classes_with_no_hours_paid(self, terms: Terms, number: Int) -> List<Class> {
  slip = @slips[number] else return []
  has_pay = slip.regular > 0 or (slip.overtime is some((pay, _)) and pay > 0)
  if not has_pay or terms.days_inside(number) == 0 or (slip.hours else 0) > 0 { return [] }
  slip.recorded.filter_map(shift => {
    (class, hours) = try shift
    if hours > 0 and @does(class) { class } else { none }
  })
}

// Returns the number of each slip whose hours paid are missing.
fn Worker.lacking_hours(self, terms: Terms) -> List<Int> {
  shown = slip_numbers.map(number => @classes_with_no_hours_paid(terms, number))
  if shown.all(classes => classes.all(class => class == @highest(terms))) { return [] }
  slip_numbers.filter(number => not shown[number].is_empty())
}

// Of the pay periods whose hours paid are missing, returns those that they're wanted for.
fn World.hours_wanted(self, number: Int) -> List<Int> {
  all = @workers[number].lacking_hours(@terms)
  inside = all.filter(each => @terms.days_inside(each) == slip_days)
  if inside == all { return all }
  with_inside = premium_with(self, [request_for("Worker {number}", :hours_paid, inside)])
  with_all = premium_with(self, [request_for("Worker {number}", :hours_paid, all)])
  if with_inside.units < @terms.premium(@tally()) and with_inside < with_all { inside } else { all }
}

// Each payee's documents for every pay period, but for hours paid that would raise the premium.
// A pay period gets either the hours paid or time records.
fn World.every_document(self) -> List<Request> {
  var requests = List<Request>()
  now = @terms.premium(@tally())
  for i, worker in @workers {
    lacking = worker.lacking_hours(@terms)
    others = slip_numbers.filter(number => not lacking.has(number))
    requests.push(request_for("Worker {i}", :time_records, others))
    requests.push(request_for("Worker {i}", :overtime_rates, slip_numbers))
    requests.push(request_for_every_day("Worker {i}", :receipts))

    if lacking.is_empty() { continue }
    hours = request_for("Worker {i}", :hours_paid, @hours_wanted(i))
    if premium_with(self, [hours]).units <= now { requests.push(hours) }
  }

  for i in 0..@contractors.size {
    requests.push(request_for_every_day("Contractor {i}", :certificate))
  }

  requests
}

// A request for the slips with these numbers. Supplying it doesn't read its saving.
fn request_for(payee: Str, document: Document, numbers: [Int]) -> Request {
  Request { payee, document, periods: numbers.map(number => slip_period(number)), saving: 0 }
}

fn request_for_every_day(payee: Str, document: Document) -> Request {
  Request { payee, document, periods: [days(0, last_day)], saving: 0 }
}

// The highest minimum that one worker's pay brings in, or else `ceiling`, and its unrounded cost.
fn World.weigh(self, payee: Str, requests: [Request], ceiling: Int) -> (Int, Int) {
  alone = World {
    terms: @terms,
    workers: List.filled_by(@workers.size, i => {
      if payee == "Worker {i}" {
        @workers[i]
      } else {
        Worker { ..@workers[i], slips: [none; slip_count], payments: [none; 3] }
      }
    }),
    contractors: [],
  }

  tally = tally_with_classes(alone, requests, @classes_under(ceiling))
  classes = Class.all.filter(class => tally.has(class.name))
  minimum = classes.map(class => @terms.class_minimum(class)).max() else 0
  (max(minimum, ceiling), classes.sum(class => tally[class.name] * @terms.cents_per_100(class)))
}

// Returns the class that each worker's time records are supposed to show, as NOTES.md has it.
fn World.hoped_classes(self) -> List<Class> {
  requests = @every_document()
  doubtful = requests.filter(request => {
    request.document is :hours_paid
      and premium_with(self, [request]).units == @terms.premium(@tally())
  })

  ceilings = Class.all.map(class => @terms.class_minimum(class)).sorted()
  best = ceilings.min_by(ceiling => {
    harmful = doubtful.filter(hours => {
      theirs = requests.filter(request => request.payee == hours.payee)
      others = theirs.filter(request => request != hours)
      @weigh(hours.payee, others, ceiling) < @weigh(hours.payee, theirs, ceiling)
    })

    helpful = requests.filter(request => not harmful.has(request))
    (premium_with_classes(self, helpful, @classes_under(ceiling)), harmful.size)
  })

  @classes_under(best else panic("there are classes"))
}

fn expect_promised_premium(world: World) {
  result = audit.run(world.policy(), world.records())
  Missing { documents, premium_with_all, .. } = result.missing

  // It's the premium with them all, unless one of them does better by itself.
  var lowest = premium_with_classes(world, documents, world.hoped_classes())
  for request in documents {
    for class in Class.all { lowest = min(lowest, premium_with(world, [request], class)) }
  }

  expect lowest == premium_with_all
  expect documents.is_empty() or premium_with_all < result.premium.total
}

test "supplying every document that's asked for gives the premium that was promised" (
  world: World,
) {
  expect_promised_premium(world)
}

test "the statement says \"with all of these\" just if they'd cost no more than its figure" (
  given: World,
) {
  world = given.salaried()
  result = audit.run(world.policy(), world.records())
  documents = result.missing.documents
  if documents.is_empty() { return }

  // Luck in where an odd cent falls counts only in one document's own saving.
  can_reach = Class.all.any(class => {
    together = if documents.size == 1 {
      premium_with(world, documents, class)
    } else {
      premium_with_classes(world, documents, world.classes_under(world.terms.class_minimum(class)))
    }

    together <= result.missing.premium_with_all
  })

  expect report.statement(world.policy(), result).contains("With all of these") == can_reach
}

test "a document that saves nothing by itself is needed by the others" (world: World) {
  result = audit.run(world.policy(), world.records())
  hoped = world.hoped_classes()
  for request in result.missing.documents {
    if request.saving > 0 { continue }
    others = result.missing.documents.filter(other => other != request)
    expect premium_with_classes(world, others, hoped) > result.missing.premium_with_all
  }
}

test "documents are asked for exactly when they'd lower the premium" (
  terms: Terms,
  contractors: List<Contractor>,
) {
  world = World { terms, workers: [], contractors }
  result = audit.run(world.policy(), world.records())
  expect result.missing.documents.is_empty()
    == (result.missing.premium_with_all == result.premium.total)
  expect premium_with(world, result.missing.documents) == result.missing.premium_with_all

  // No certificate that wasn't asked for could take it lower.
  expect result.missing.premium_with_all == Money.units(terms.minimum)
}

// Whether README.md and NOTES.md have the document asked for this pay period, if it's asked for at
// all.
fn Slip.lacks(self, document: Document, world: World, worker_number: Int, number: Int) -> Bool {
  (terms, worker) = (world.terms, world.workers[worker_number])
  var recorded = 0, recorded_inside = 0
  for i, shift in @recorded {
    if shift is some((class, hours)) and worker.does(class) {
      recorded += hours
      if terms.run.day_list().has(first_day(number) + i) { recorded_inside += hours }
    }
  }

  is_complete = recorded > 0 and recorded == (@hours else 0)
  (overtime, extra) = @overtime else (0, :unstated)
  lacks_hours = worker.lacking_hours(terms).has(number)
  terms.days_inside(number) > 0 and match document {
    :time_records => not is_complete and (@regular > 0 or overtime > 0) and not lacks_hours
    :hours_paid => world.hours_wanted(worker_number).has(number)
    :overtime_rates =>
      overtime > 0 and extra is :unstated and (recorded_inside > 0 or not is_complete)
    :receipts | :certificate => false
  }
}

test "an employee's document is asked for just the pay periods that lack it" (world: World) {
  requests = audit.run(world.policy(), world.records()).missing.documents
  for i, worker in world.workers {
    for request in requests.filter(each => each.payee == "Worker {i}") {
      if request.document is :receipts { continue }  // They aren't for pay periods.
      for number in 0..first_day(slip_count) {
        at = slip_number_of(number)
        is_lacking = worker.slips[at] is some(slip) and slip.lacks(request.document, world, i, at)
        expect request.includes(day(number)) == is_lacking
      }
    }
  }
}

test "receipts are asked for just the days of the expenses that lack them" (world: World) {
  result = audit.run(world.policy(), world.records())
  for i, worker in world.workers {
    lacking = worker.other_pay().filter(payment => {
      payment.kind is :expenses
        and not payment.days_inside(world.terms).is_empty()
        and (payment.receipts else 0) < payment.cents
    })

    request = result.missing.documents.first_where(
      each => each.payee == "Worker {i}" and each.document is :receipts
    ) else {
      all = request_for_every_day("Worker {i}", :receipts)
      expect premium_with(world, [all]) == result.premium.total
      continue
    }

    for number in 0..=last_day {
      expect request.includes(day(number))
        == lacking.any(payment => payment.run.day_list().has(number))
    }
  }
}

// Few generated slips have time records and no hours paid, so this takes the hours off most of
// them.
fn World.salaried(self) -> World {
  var world = copy self
  for edit worker in world.workers {
    for edit maybe_slip in worker.slips {
      if edit maybe_slip is some(slip) and slip.regular % 4 != 0 { slip.hours = none }
    }
  }

  world
}

test "giving the hours paid lowers the real premium by exactly the saving stated" (given: World) {
  world = given.salaried()
  result = audit.run(world.policy(), world.records())
  for request in result.missing.documents.filter(each => each.document is :hours_paid) {
    var records = world.records()
    supply(edit records, request)
    expect result.premium.total.units - audit.run(world.policy(), records).premium.total.units
      == request.saving.units
  }
}

test "hours paid that save something are asked for" (given: World) {
  world = given.salaried()
  result = audit.run(world.policy(), world.records())
  for hours in world.every_document().filter(each => each.document is :hours_paid) {
    if premium_with(world, [hours]) == result.premium.total { continue }
    expect result.missing.documents.any(
      each => each.payee == hours.payee and each.document is :hours_paid
    )
  }
}

// Whatever its terms, this policy has the middle two slips wholly inside, and an end in each other.
// The first worker has all four, with the hours paid for none.
fn World.with_salary_across_ends(
  self,
  slips: [Slip; slip_count],
  first: Edge,
  last: Edge,
) -> World {
  var world = World {
    ..self,
    contractors: @contractors.first_items(1),
    workers: @workers.first_items(1),
  }

  // It ends `last` days into the last slip, or as near to that as the longest Run allows.
  world.terms.run = Run {
    first,
    extra_days: min(first_day(slip_count - 1) + last - 1 - first, longest_offset),
  }

  var worker = Worker {
    classes: (:office, :ground, :rope),
    slips: [none; slip_count],
    payments: @workers.last()?.payments else [none; 3],
  }

  for i, slip in slips { worker.slips[i] = Slip { ..slip, hours: none } }
  world.workers.insert(0, worker)
  world
}

// A number of days that stops short of a whole slip.
type Edge = Int where 1 <= it < slip_days

test "the hours paid are asked for the pay periods inside the policy, if those alone save more" (
  given: World,
  slips: [Slip; slip_count],
  first: Edge,
  last: Edge,
) {
  world = given.with_salary_across_ends(slips, first, last)
  result = audit.run(world.policy(), world.records())
  theirs = result.missing.documents.filter(request => request.payee == "Worker 0")
  wanted = request_for("Worker 0", :hours_paid, world.hours_wanted(0))
  with_wanted = premium_with(world, [wanted])
  if with_wanted >= result.premium.total { return }

  hours = theirs.first_where(request => request.document is :hours_paid)
  expect hours?.saving == result.premium.total - with_wanted
  expect hours?.periods == period.merged(wanted.periods)

  // No pay period that lacks them is listed for time records, even if it's left out.
  for request in theirs.filter(each => each.document is :time_records) {
    for number in world.workers[0].lacking_hours(world.terms) {
      expect not request.includes(day(first_day(number)))
    }
  }

  expect_promised_premium(world)
}

test "no day is listed for both the hours paid and time records" (given: World) {
  world = given.salaried()
  requests = audit.run(world.policy(), world.records()).missing.documents
  for hours in requests.filter(each => each.document is :hours_paid) {
    for other in requests.filter(
      each => each.payee == hours.payee and each.document is :time_records
    ) {
      for number in 0..=last_day {
        expect not (hours.includes(day(number)) and other.includes(day(number)))
      }
    }
  }
}

test "if nothing is asked for, no documents would lower the premium" (world: World, class: Class) {
  result = audit.run(world.policy(), world.records())
  if not result.missing.documents.is_empty() { return }

  // Not by themselves, whichever class the time records show.
  requests = world.every_document()
  for request in requests {
    expect premium_with(world, [request], class) >= result.premium.total
  }

  // Nor all together, with time records in the lowest-rated class that could help. A dearer class
  // can do better than that only by luck in where an odd cent falls, which isn't searched for.
  hoped = world.workers.map(worker => {
    world.terms.lowest_that_could_help(worker, result.premium.total) else class
  })

  expect premium_with_classes(world, requests, hoped) >= result.premium.total
}
