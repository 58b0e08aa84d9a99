// Holds the ledger and the premium of generated firms against the plain model. These are the checks
// that are independent of the audit's code.
import ../audit
import ../employee { Employee }
import ../ledger { Charge }
import ../samples { days }
import ../wage { Wage }
import ./firms { Class, Contractor, Terms, Worker, World }
import ./model {
  Tally, cents_followed, count, count_invoice, count_payment, gross_tallies, payment_days_inside,
  premium_for, ranked_classes, tally_of_world,
}
import ./supplying { tally_of }

test "an audit agrees with the model" (world: World) {
  result = audit.run(world.policy(), world.records())
  var tally = Tally()
  for class, pay in result.totals.by_class { count(edit tally, class, pay.units) }
  for reason, pay in result.totals.excluded { count(edit tally, reason.name, pay.units) }
  expect tally == tally_of_world(world)
  expect result.premium.total.units == premium_for(world.terms, tally)
  for class in result.premium.classes { expect class.pay.units == (tally.get(class.class) else 0) }
}

// Whether the words that say why the pay is in its class are true.
fn Charge.is_true_of(self, employee: Employee, wage: Wage) -> Bool {
  records = employee.time_records.filter(record => wage.period.has(record.date.day_number()))
  recorded = records.sum(record => record.hours.units)
  match @basis {
    :only_class => employee.classes.keys() == [@class]
    :time_records => records.any(record => record.class == @class and record.hours > 0)
    :unrecorded_hours => recorded == 0 or (wage.hours is some(paid) and recorded < paid.units)
    :conflicting_records => wage.hours is some(paid) and recorded > paid.units
    :unstated_hours => wage.hours is none
    :uninsured_days | :as_wages | :no_wages => false
  }
}

test "a wage's line has its payee and dates, and a true reason for each charge" (world: World) {
  records = world.records()
  lines = audit.run(world.policy(), records).ledger
  var at = 0
  for employee in records.employees {
    for wage in employee.wages {
      expect lines[at].payee == employee.name and lines[at].period == wage.period
      for part in lines[at].parts {
        if part.placement is :charged(charge) { expect charge.is_true_of(employee, wage) }
      }

      at += 1
    }

    at += employee.other_pay.size
  }
}

test "each line for other pay agrees with the model, and gives a true reason" (world: World) {
  terms = world.terms
  order: List<Text> =
    ranked_classes(terms).map(class => class.name) + ["severance", "expenses", "outside_policy"]
  lines = audit.run(world.policy(), world.records()).ledger
  for i, worker in world.workers {
    theirs = lines.filter(line => line.payee == "Worker {i}")[
      worker.slips.count(slip => slip is not none)..
    ]
    expect theirs.size == worker.other_pay().size
    wages = gross_tallies(worker, terms)
    for j, payment in worker.other_pay() {
      line = theirs[j]
      var tally = Tally()
      count_payment(edit tally, terms, worker, payment, wages)
      expect line.kind == payment.kind and line.period == payment.run.period()
      expect tally_of(line) == tally
      expect tally_of(line).keys() == order.filter(name => tally.has(name))

      inside = payment_days_inside(payment, terms)
      for part in line.parts {
        :charged(charge) = part.placement else continue
        expect charge.days == [days(inside[0], inside[inside.size - 1])]
        expect charge.basis
          == if Class.all.count(class => worker.does(class)) == 1 {
            :only_class
          } else if cents_followed(payment, terms, wages).sum() == 0 {
            :no_wages
          } else {
            :as_wages
          }
      }
    }
  }
}

test "each invoice's line agrees with the model, part by part" (
  terms: Terms,
  contractor: Contractor,
) {
  world = World { terms, workers: [], contractors: [contractor] }
  lines = audit.run(world.policy(), world.records()).ledger
  for i, bill in contractor.invoices {
    var tally = Tally()
    count_invoice(edit tally, terms, contractor, bill)
    expect lines[i].pay.units == bill.cents() and lines[i].parts.size == tally.size
    expect tally_of(lines[i]) == tally and tally_of(lines[i]).keys() == tally.keys()
  }
}
