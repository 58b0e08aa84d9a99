// Holds the advice about documents against a search of all that the documents could show.
// Pay and rates are whole numbers and there are no discounts, so nothing is ever rounded.
import ./audit
import ./employee { Employee }
import ./money { Amount, Money }
import ./policy { Policy, Rate }
import ./prospect { Document }
import ./records { Records }
import ./samples { certificate, days, plain_policy, worked }
import ./subcontractor { Invoice, Subcontractor }
import ./wage { Overtime, Wage }

type Class = office | ground | rope

// Minimums are then often near the premium.
type Small = Int where 0 <= it <= 20

data ClassTerms { rate: Small, minimum: Small }
data Worker { classes: (Class, Class, Class), regular: Small, overtime: Small? }
data Firm { class: Class, amount: Small }
data World { classes: [ClassTerms; 3], workers: [Worker?; 3], firms: [Firm?; 2] }

// A payee's name, and a document of theirs.
type Paper = (Text, Document)

fn World.policy(self) -> Policy {
  var policy = plain_policy()
  for class in Class.all {
    policy.classes[class.name].rate = Rate(@classes[Int(class)].rate)
    policy.classes[class.name].minimum = Money(@classes[Int(class)].minimum)
  }

  policy
}

// The records with these papers in them. Each worker's time records show their class in `shown`.
fn World.records(self, papers: [Paper], shown: [Int]) -> Records {
  var records = Records {}
  for i, maybe_worker in @workers {
    worker = maybe_worker else continue
    name = "Worker {i}"
    classes: List<Text> = [worker.classes.0.name, worker.classes.1.name, worker.classes.2.name]
    var wage = Wage { period: days(1, 7), hours: 8, regular: Money(10 * worker.regular) }
    if worker.overtime is some(hours) {
      wage.overtime.push(Overtime { pay: Money(3 * hours) })
      if papers.has((name, :overtime_rates)) { wage.overtime[0].multiplier = 1.5 }
    }

    var employee = Employee { name, classes: Set.of(classes), wages: [wage] }
    if papers.has((name, :time_records)) {
      employee.time_records.push(worked(1, classes[shown[i]], 8))
    }

    records.employees.push(employee)
  }

  for i, maybe_firm in @firms {
    firm = maybe_firm else continue
    name = "Firm {i}"
    invoice = Invoice { number: "1", period: days(1, 7), amount: Money(10 * firm.amount) }
    var subcontractor = Subcontractor { name, class: firm.class.name, invoices: [invoice] }
    if papers.has((name, :certificate)) { subcontractor.certificates.push(certificate(days(1, 7))) }
    records.subcontractors.push(subcontractor)
  }

  records
}

// Audits the firm with these papers, for every choice of the classes that the time records show.
fn World.lowest_with(self, papers: [Paper]) -> Amount {
  premiums = List.filled_by(27, n => {
    audit.run(@policy(), @records(papers, [n % 3, n / 3 % 3, n / 9])).premium.total
  })

  premiums.min() else panic("there are 27")
}

test "the documents asked for can give the premium promised, and no others give less" (
  world: World,
) {
  result = audit.run(world.policy(), world.records([], []))
  asked: List<Paper> = result.missing.documents.map(request => (request.payee, request.document))
  every_paper: List<Paper> =
    result.ledger.flat_map(line => Document.all.map(document => (line.payee, document)))
  expect world.lowest_with(asked) == result.missing.premium_with_all
  expect world.lowest_with(every_paper) == result.missing.premium_with_all
}

test "a document that saves something by itself is asked for, with the most that it could save" (
  world: World,
  pick: u8,
  document: Document,
) {
  result = audit.run(world.policy(), world.records([], []))
  if result.ledger.is_empty() { return }
  payee = result.ledger[Int(pick) % result.ledger.size].payee
  request =
    result.missing.documents.first_where(each => each.payee == payee and each.document == document)
  expect (request?.saving else 0) == result.premium.total - world.lowest_with([(payee, document)])
}
