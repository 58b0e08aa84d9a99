// Holds the advice for generated firms against wanted.tests, and against what they'd pay with the
// documents supplied. These take the audit's word for where pay goes, but not for what to ask.
import ../audit
import ../missing { Missing }
import ../money { Money }
import ../period
import ../report
import ../samples { day }
import ./firms {
  Class, Contractor, Edge, Slip, Terms, Worker, World, first_day, last_day, slip_count,
  slip_number_of,
}
import ./model { payment_days_inside }
import ./supplying {
  lists_day, premium_with, premium_with_classes, request_for, request_for_every_day, supply,
}
import ./wanted {
  classes_under, every_document, hoped_classes, hours_wanted, lacking_hours, lacks,
  lowest_that_could_help,
}

test "supplying a document saves what the audit said that it would" (world: World) {
  result = audit.run(world.policy(), world.records())
  for request in result.missing.documents {
    best = Class.all.map(class => premium_with(world, [request], class)).min()
      else panic("there are classes")
    expect result.premium.total - best == request.saving
  }
}

fn expect_promised_premium(world: World) {
  result = audit.run(world.policy(), world.records())
  Missing { documents, premium_with_all, .. } = result.missing

  // It's the premium with them all, unless one of them does better by itself.
  var lowest = premium_with_classes(world, documents, hoped_classes(world))
  for request in documents {
    for class in Class.all { lowest = min(lowest, premium_with(world, [request], class)) }
  }

  expect lowest == premium_with_all
  expect documents.is_empty() or premium_with_all < result.premium.total
}

test "supplying every document that's asked for gives the premium that was promised" (
  world: World,
) {
  expect_promised_premium(world)
}

test "the statement says \"with all of these\" just if they'd cost no more than its figure" (
  given: World,
) {
  world = given.salaried()
  result = audit.run(world.policy(), world.records())
  documents = result.missing.documents
  if documents.is_empty() { return }

  // Luck in where an odd cent falls counts only in one document's own saving.
  can_reach = Class.all.any(class => {
    together = if documents.size == 1 {
      premium_with(world, documents, class)
    } else {
      premium_with_classes(world, documents, classes_under(world, world.terms.class_minimum(class)))
    }

    together <= result.missing.premium_with_all
  })

  expect report.statement(world.policy(), result).contains("With all of these") == can_reach
}

test "a document that saves nothing by itself is needed by the others" (world: World) {
  result = audit.run(world.policy(), world.records())
  hoped = hoped_classes(world)
  for request in result.missing.documents {
    if request.saving > 0 { continue }
    others = result.missing.documents.filter(other => other != request)
    expect premium_with_classes(world, others, hoped) > result.missing.premium_with_all
  }
}

test "documents are asked for exactly when they'd lower the premium" (
  terms: Terms,
  contractors: List<Contractor>,
) {
  world = World { terms, workers: [], contractors }
  result = audit.run(world.policy(), world.records())
  expect result.missing.documents.is_empty()
    == (result.missing.premium_with_all == result.premium.total)
  expect premium_with(world, result.missing.documents) == result.missing.premium_with_all

  // No certificate that wasn't asked for could take it lower.
  expect result.missing.premium_with_all == Money.units(terms.minimum)
}

test "an employee's document is asked for just the pay periods that lack it" (world: World) {
  requests = audit.run(world.policy(), world.records()).missing.documents
  for i, worker in world.workers {
    for request in requests.filter(each => each.payee == "Worker {i}") {
      if request.document is :receipts { continue }  // They aren't for pay periods.
      for number in 0..first_day(slip_count) {
        at = slip_number_of(number)
        is_lacking = worker.slips[at] is some(slip) and lacks(slip, request.document, world, i, at)
        expect lists_day(request, day(number)) == is_lacking
      }
    }
  }
}

test "receipts are asked for just the days of the expenses that lack them" (world: World) {
  result = audit.run(world.policy(), world.records())
  for i, worker in world.workers {
    lacking = worker.other_pay().filter(payment => {
      payment.kind is :expenses
        and not payment_days_inside(payment, world.terms).is_empty()
        and (payment.receipts else 0) < payment.cents
    })

    request = result.missing.documents.first_where(
      each => each.payee == "Worker {i}" and each.document is :receipts
    ) else {
      all = request_for_every_day("Worker {i}", :receipts)
      expect premium_with(world, [all]) == result.premium.total
      continue
    }

    for number in 0..=last_day {
      expect lists_day(request, day(number))
        == lacking.any(payment => payment.run.day_list().has(number))
    }
  }
}

test "giving the hours paid lowers the real premium by exactly the saving stated" (given: World) {
  world = given.salaried()
  result = audit.run(world.policy(), world.records())
  for request in result.missing.documents.filter(each => each.document is :hours_paid) {
    var records = world.records()
    supply(edit records, request)
    expect result.premium.total.units - audit.run(world.policy(), records).premium.total.units
      == request.saving.units
  }
}

test "hours paid that save something are asked for" (given: World) {
  world = given.salaried()
  result = audit.run(world.policy(), world.records())
  for hours in every_document(world).filter(each => each.document is :hours_paid) {
    if premium_with(world, [hours]) == result.premium.total { continue }
    expect result.missing.documents.any(
      each => each.payee == hours.payee and each.document is :hours_paid
    )
  }
}

test "the hours paid are asked for the pay periods inside the policy, if those alone save more" (
  given: World,
  slips: [Slip; slip_count],
  first: Edge,
  last: Edge,
) {
  world = given.with_salary_across_ends(slips, first, last)
  result = audit.run(world.policy(), world.records())
  theirs = result.missing.documents.filter(request => request.payee == "Worker 0")
  wanted = request_for("Worker 0", :hours_paid, hours_wanted(world, 0))
  with_wanted = premium_with(world, [wanted])
  if with_wanted >= result.premium.total { return }

  hours = theirs.first_where(request => request.document is :hours_paid)
  expect hours?.saving == result.premium.total - with_wanted
  expect hours?.periods == period.merged(wanted.periods)

  // No pay period that lacks them is listed for time records, even if it's left out.
  for request in theirs.filter(each => each.document is :time_records) {
    for number in lacking_hours(world.workers[0], world.terms) {
      expect not lists_day(request, day(first_day(number)))
    }
  }

  expect_promised_premium(world)
}

test "no day is listed for both the hours paid and time records" (given: World) {
  world = given.salaried()
  requests = audit.run(world.policy(), world.records()).missing.documents
  for hours in requests.filter(each => each.document is :hours_paid) {
    for other in requests.filter(
      each => each.payee == hours.payee and each.document is :time_records
    ) {
      for number in 0..=last_day {
        expect not (lists_day(hours, day(number)) and lists_day(other, day(number)))
      }
    }
  }
}

test "if nothing is asked for, no documents would lower the premium" (world: World, class: Class) {
  result = audit.run(world.policy(), world.records())
  if not result.missing.documents.is_empty() { return }

  // Not by themselves, whichever class the time records show.
  requests = every_document(world)
  for request in requests {
    expect premium_with(world, [request], class) >= result.premium.total
  }

  // Nor all together, with time records in the lowest-rated class that could help. A dearer class
  // can do better than that only by luck in where an odd cent falls, which isn't searched for.
  hoped = world.workers.map(worker => {
    lowest_that_could_help(world.terms, worker, result.premium.total) else class
  })

  expect premium_with_classes(world, requests, hoped) >= result.premium.total
}
