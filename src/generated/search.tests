// Holds the advice about documents against a search of all that the documents could show.
// Pay and rates are whole numbers and there are no discounts, so nothing is ever rounded.
import ../audit
import ../employee { Employee }
import ../money { Amount, Money }
import ../other_pay { OtherPay }
import ../period { Period }
import ../policy { Policy, Rate }
import ../prospect { Document }
import ../records { Records }
import ../report
import ../samples { certificate, days, plain_policy, worked }
import ../subcontractor { Invoice, Subcontractor }
import ../wage { Overtime, Wage }

type Class = office | ground | rope

// Minimums are then often near the premium.
type Small = Int where 0 <= it <= 20

data ClassTerms { rate: Small, minimum: Small }

data Worker {
  classes: (Class, Class, Class),
  regular: Small,
  overtime: Small?,
  salary: Salary?,
  payments: [Payment?; 2],
}

// A bonus or expenses for one day, which follows the first wage, the salary or nothing.
data Payment { pay: Small, is_expenses: Bool, day: Choice }

// Four days' pay with no hours paid, of which the last two are after the policy if it's `crossing`.
// There are two equal shifts, each on one of the four days and in one of the worker's classes.
data Salary { pay: Small, is_crossing: Bool, shifts: [(Day, Choice); 2] }
type Day = Int where 0 <= it <= 3
type Choice = Int where 0 <= it <= 2

data Contractor { class: Class, amount: Small }
data World { classes: [ClassTerms; 3], workers: [Worker?; 3], contractors: [Contractor?; 2] }

// A payee's name, and a document of theirs.
type Paper = (Text, Document)

fn World.policy(self) -> Policy {
  var policy = plain_policy()
  for class in Class.all {
    policy.classes[class.name].rate = Rate(@classes[Int(class)].rate)
    policy.classes[class.name].minimum = Money(@classes[Int(class)].minimum)
  }

  policy
}

fn World.highest(self, worker: Worker) -> Class {
  theirs = [worker.classes.0, worker.classes.1, worker.classes.2]
  theirs.max_by(class => (@classes[Int(class)].rate, @classes[Int(class)].minimum, class.name))
    else panic("they have a class")
}

// The records with these papers in them. Each worker's time records show their class in `shown`.
fn World.records(self, papers: [Paper], shown: [Int]) -> Records {
  var records = Records {}
  for i, maybe_worker in @workers {
    worker = maybe_worker else continue
    name = "Worker {i}"
    classes: List<Text> = [worker.classes.0.name, worker.classes.1.name, worker.classes.2.name]
    var wage = Wage { period: days(1, 7), hours: 8, regular: Money(10 * worker.regular) }
    if worker.overtime is some(hours) {
      wage.overtime.push(Overtime { pay: Money(3 * hours) })
      if papers.has((name, :overtime_rates)) { wage.overtime[0].multiplier = 1.5 }
    }

    var employee = Employee { name, classes: Set.of(classes), wages: [wage] }
    if papers.has((name, :time_records)) {
      employee.time_records.push(worked(1, classes[shown[i]], 8))
    }

    if worker.salary is some(salary) {
      first = if salary.is_crossing { 364 } else { 100 }
      shifts = salary.shifts.map(((day, choice)) => worked(first + day, classes[choice], 4))

      // With every shift in the highest class, it would be time records that were missing.
      highest = @highest(worker).name
      var salaried = Wage { period: days(first, first + 3), regular: Money(10 * salary.pay) }
      if papers.has((name, :hours_paid)) or shifts.all(shift => shift.class == highest) {
        salaried.hours = 8
      }

      employee.wages.push(salaried)
      employee.time_records.extend(shifts)
    }

    for maybe_payment in worker.payments {
      payment = maybe_payment else continue
      period = employee.wages.get(payment.day)?.period else days(50, 50)
      amount = Money(10 * payment.pay)
      employee.other_pay.push(OtherPay {
        kind: if payment.is_expenses { :expenses } else { :bonus },
        period: Period { first: period.first, last: period.first },
        amount,
        receipts: if payment.is_expenses and papers.has((name, :receipts)) { amount } else { none },
      })
    }

    records.employees.push(employee)
  }

  for i, maybe_contractor in @contractors {
    contractor = maybe_contractor else continue
    name = "Contractor {i}"
    invoice = Invoice { number: "1", period: days(1, 7), amount: Money(10 * contractor.amount) }
    var subcontractor = Subcontractor { name, class: contractor.class.name, invoices: [invoice] }
    if papers.has((name, :certificate)) { subcontractor.certificates.push(certificate(days(1, 7))) }
    records.subcontractors.push(subcontractor)
  }

  records
}

// Audits the firm with these papers, for every choice of the classes that the time records show.
fn World.lowest_with(self, papers: [Paper]) -> Amount {
  // Three workers with three choices each.
  premiums = List.filled_by(27, n => {
    audit.run(@policy(), @records(papers, [n % 3, n / 3 % 3, n / 9])).premium.total
  })

  premiums.min() else panic("there are 27")
}

fn World.premium_with(self, papers: [Paper]) -> Amount {
  audit.run(@policy(), @records(papers, [])).premium.total
}

// Tries every paper, with each choice of the hours paid that make no difference by themselves.
// Those that lower the premium are always asked for, and those that raise it never are.
fn World.lowest_with_all(self, payees: [Text]) -> Amount {
  var choices: List<List<Paper>> = [
    payees.flat_map(payee => {
      Document.all
        .filter(document => document is not :hours_paid)
        .map(document => (payee, document))
    }),
  ]

  for i, worker in @workers {
    hours: List<Paper> = [("Worker {i}", :hours_paid)]
    if @records(hours, []) == @records([], []) { continue }
    with_hours = choices.map(papers => papers + hours)
    if @premium_with(hours) < @premium_with([]) {
      choices = with_hours
    } else if @premium_with(hours) == @premium_with([]) {
      choices.append(with_hours)
    }
  }

  choices.map(papers => @lowest_with(papers)).min() else panic("there's a choice")
}

test "the documents asked for can give the premium promised, and no others give less" (
  world: World,
) {
  result = audit.run(world.policy(), world.records([], []))
  asked: List<Paper> = result.missing.documents.map(request => (request.payee, request.document))
  var together = world.lowest_with(asked)
  var with_all = world.lowest_with_all(result.ledger.map(line => line.payee))

  // Only the hours paid can keep the documents together from doing as well as one of them.
  if asked.any(paper => paper.1 is :hours_paid) {
    alone = result.premium.total - result.missing.documents[0].saving
    (together, with_all) = (min(together, alone), min(with_all, alone))
  }

  expect together == result.missing.premium_with_all
  expect with_all == result.missing.premium_with_all
}

// The statement promises its figure with all the documents just if they can give it.
fn expect_true_ending(world: World) {
  result = audit.run(world.policy(), world.records([], []))
  asked: List<Paper> = result.missing.documents.map(request => (request.payee, request.document))
  if asked.is_empty() { return }
  statement = report.statement(world.policy(), result)
  figure = result.missing.premium_with_all
  if world.lowest_with(asked) <= figure {
    expect statement.ends_with("  With all of these, the premium could fall to {figure}.\n")
  } else {
    expect world.lowest_with(asked[..1]) == figure
    expect statement.ends_with(
      "  With the first of these alone, the premium could fall to {figure}.\n"
        + "  Sending them all would cost more.\n"
    )
  }
}

test "the statement's last lines are true" (world: World) { expect_true_ending(world) }

// Few of those firms have documents that do harm together, so these have hours paid that would move
// wages off the ropes and into a class with a minimum.
test "the statement's last lines are true when the hours paid bring in a minimum" (
  minimums: [Small; 3],
  shown: Choice,
  pay: [Small; 3],
  other: Worker?,
) {
  salary = Salary { pay: pay[0], is_crossing: false, shifts: [(0, 0), (1, shown)] }
  worker = Worker {
    classes: (:office, :ground, :rope),
    regular: 0,
    overtime: none,
    salary,
    payments: [none; 2],
  }

  expect_true_ending(World {
    classes: [
      ClassTerms { rate: 1, minimum: minimums[0] },
      ClassTerms { rate: 3, minimum: minimums[1] },
      ClassTerms { rate: 10, minimum: minimums[2] },
    ],
    workers: [worker, other, none],
    contractors: [
      Contractor { class: :rope, amount: pay[1] },
      Contractor { class: :rope, amount: pay[2] },
    ],
  })
}

test "a document that saves something by itself is asked for, with the most that it could save" (
  world: World,
  pick: u8,
  document: Document,
) {
  result = audit.run(world.policy(), world.records([], []))
  if result.ledger.is_empty() { return }
  payee = result.ledger[Int(pick) % result.ledger.size].payee
  request =
    result.missing.documents.first_where(each => each.payee == payee and each.document == document)
  lowest = world.lowest_with([(payee, document)])
  if document is :hours_paid and lowest > result.premium.total {
    expect request is none
  } else {
    expect (request?.saving else 0) == result.premium.total - lowest
  }
}
