// A model of the advice: which documents a generated firm lacks, and the classes to hope for.
// It calls none of the code that finds those, but it gets premiums from supplying.tests.
import ../missing { Request }
import ../money { Amount }
import ../prospect { Document }
import ./firms { Class, Slip, Terms, Worker, World, first_day, slip_count, slip_days, slip_numbers }
import ./model { highest_class, premium_for, ranked_classes, slip_days_inside, tally_of_world }
import ./supplying {
  premium_with, premium_with_classes, request_for, request_for_every_day, tally_with_classes,
}

// The classes that have hours in a slip with some pay, a day inside the policy and no hours paid.
fn classes_with_no_hours_paid(worker: Worker, terms: Terms, number: Int) -> List<Class> {
  slip = worker.slips[number] else return []
  has_pay = slip.regular > 0 or (slip.overtime is some((pay, _)) and pay > 0)
  if not has_pay or slip_days_inside(terms, number) == 0 or (slip.hours else 0) > 0 { return [] }
  slip.recorded.filter_map(shift => {
    (class, hours) = try shift
    if hours > 0 and worker.does(class) { class } else { none }
  })
}

// Returns the number of each slip whose hours paid are missing.
pub fn lacking_hours(worker: Worker, terms: Terms) -> List<Int> {
  shown = slip_numbers.map(number => classes_with_no_hours_paid(worker, terms, number))
  if shown.all(classes => classes.all(class => class == highest_class(worker, terms))) { return [] }
  slip_numbers.filter(number => not shown[number].is_empty())
}

// Of the pay periods whose hours paid are missing, returns those that they're wanted for.
pub fn hours_wanted(world: World, number: Int) -> List<Int> {
  all = lacking_hours(world.workers[number], world.terms)
  inside = all.filter(each => slip_days_inside(world.terms, each) == slip_days)
  if inside == all { return all }
  with_inside = premium_with(world, [request_for("Worker {number}", :hours_paid, inside)])
  with_all = premium_with(world, [request_for("Worker {number}", :hours_paid, all)])
  if with_inside.units < premium_for(world.terms, tally_of_world(world))
      and with_inside < with_all {
    inside
  } else {
    all
  }
}

// Whether README.md and NOTES.md have the document asked for this pay period, if it's asked for at
// all.
pub fn lacks(
  slip: Slip,
  document: Document,
  world: World,
  worker_number: Int,
  number: Int,
) -> Bool {
  (terms, worker) = (world.terms, world.workers[worker_number])
  var recorded = 0, recorded_inside = 0
  for i, shift in slip.recorded {
    if shift is some((class, hours)) and worker.does(class) {
      recorded += hours
      if terms.run.day_list().has(first_day(number) + i) { recorded_inside += hours }
    }
  }

  is_complete = recorded > 0 and recorded == (slip.hours else 0)
  (overtime, extra) = slip.overtime else (0, :unstated)
  lacks_hours = lacking_hours(worker, terms).has(number)
  slip_days_inside(terms, number) > 0 and match document {
    :time_records => not is_complete and (slip.regular > 0 or overtime > 0) and not lacks_hours
    :hours_paid => hours_wanted(world, worker_number).has(number)
    :overtime_rates =>
      overtime > 0 and extra is :unstated and (recorded_inside > 0 or not is_complete)
    :receipts | :certificate => false
  }
}

// Each payee's documents for every pay period, but for hours paid that would raise the premium.
// A pay period gets either the hours paid or time records.
pub fn every_document(world: World) -> List<Request> {
  var requests = List<Request>()
  now = premium_for(world.terms, tally_of_world(world))
  for i, worker in world.workers {
    lacking = lacking_hours(worker, world.terms)
    others = slip_numbers.filter(number => not lacking.has(number))
    requests.push(request_for("Worker {i}", :time_records, others))
    requests.push(request_for("Worker {i}", :overtime_rates, slip_numbers))
    requests.push(request_for_every_day("Worker {i}", :receipts))

    if lacking.is_empty() { continue }
    hours = request_for("Worker {i}", :hours_paid, hours_wanted(world, i))
    if premium_with(world, [hours]).units <= now { requests.push(hours) }
  }

  for i in 0..world.contractors.size {
    requests.push(request_for_every_day("Contractor {i}", :certificate))
  }

  requests
}

pub fn lowest_that_could_help(terms: Terms, worker: Worker, premium: Amount) -> Class? {
  ranked_classes(terms)
    .first_where(class => worker.does(class) and terms.class_minimum(class) < premium.units)
}

// Each worker's lowest-rated class with a minimum of at most `ceiling`, or else their nearest.
pub fn classes_under(world: World, ceiling: Int) -> List<Class> {
  world.workers.map(worker => {
    theirs = ranked_classes(world.terms).filter(class => worker.does(class))
    theirs.min_by(class => max(world.terms.class_minimum(class), ceiling))
      else panic("they have a class")
  })
}

// The highest minimum that one worker's pay brings in, or else `ceiling`, and its unrounded cost.
fn weigh(world: World, payee: Str, requests: [Request], ceiling: Int) -> (Int, Int) {
  alone = World {
    terms: world.terms,
    workers: List.filled_by(world.workers.size, i => {
      if payee == "Worker {i}" {
        world.workers[i]
      } else {
        Worker { ..world.workers[i], slips: [none; slip_count], payments: [none; 3] }
      }
    }),
    contractors: [],
  }

  tally = tally_with_classes(alone, requests, classes_under(world, ceiling))
  classes = Class.all.filter(class => tally.has(class.name))
  minimum = classes.map(class => world.terms.class_minimum(class)).max() else 0
  (
    max(minimum, ceiling),
    classes.sum(class => tally[class.name] * world.terms.cents_per_100(class)),
  )
}

// Returns the class that each worker's time records are supposed to show, as NOTES.md has it.
pub fn hoped_classes(world: World) -> List<Class> {
  requests = every_document(world)
  doubtful = requests.filter(request => {
    request.document is :hours_paid
      and premium_with(world, [request]).units == premium_for(world.terms, tally_of_world(world))
  })

  ceilings = Class.all.map(class => world.terms.class_minimum(class)).sorted()
  best = ceilings.min_by(ceiling => {
    harmful = doubtful.filter(hours => {
      theirs = requests.filter(request => request.payee == hours.payee)
      others = theirs.filter(request => request != hours)
      weigh(world, hours.payee, others, ceiling) < weigh(world, hours.payee, theirs, ceiling)
    })

    helpful = requests.filter(request => not harmful.has(request))
    (premium_with_classes(world, helpful, classes_under(world, ceiling)), harmful.size)
  })

  classes_under(world, best else panic("there are classes"))
}
