// A plain model of where pay goes and what it costs, which works in cents, one day at a time.
// It calls none of the audit's code. Keep it so, or one slip could change both.
import ./firms {
  Bill, Class, Contractor, Payment, Slip, Terms, Worker, World, first_day, slip_days,
  slip_number_of, slip_numbers,
}

// From the lowest to the highest.
pub fn ranked_classes(terms: Terms) -> List<Class> {
  Class.all.sorted_by(class => (terms.cents_per_100(class), terms.class_minimum(class), class.name))
}

// Cents, by the name of a class or of a reason for exclusion.
pub type Tally = Map<Text, Int>

pub fn count(edit tally: Tally, name: Str, cents: Int) {
  if cents > 0 { tally.get_or_insert(name, 0) += cents }
}

pub fn count_invoice(edit tally: Tally, terms: Terms, contractor: Contractor, bill: Bill) {
  // Materials count as labor, a cent at a time, until there's enough.
  var cents = Int(bill.labor)
  while cents * 10_000 < bill.cents() * (terms.minimum_labor else 0).units { cents += 1 }

  run = bill.run
  papers = contractor.agreeing_papers()
  inside = run.day_list().filter(number => terms.run.day_list().has(number))
  uninsured = inside.filter(number => not papers.any(paper => {
    paper.is_right_kind
      and paper.run.day_list().has(number)
      and not (paper.canceled_from is some(canceled) and canceled <= number)
  }))

  cents_inside = cents * inside.size / run.day_list().size
  cents_charged = cents * uninsured.size / run.day_list().size
  count(edit tally, contractor.class.name, cents_charged)
  count(edit tally, "insured", cents_inside - cents_charged)
  count(edit tally, "outside_policy", cents - cents_inside)
  count(edit tally, "materials", bill.cents() - cents)
}

pub fn slip_days_inside(terms: Terms, slip_number: Int) -> Int {
  terms.run.day_list().count(number => slip_number_of(number) == slip_number)
}

// Pay inside the policy that no record supports is counted in `assumed`.
pub fn count_slip(
  edit tally: Tally,
  terms: Terms,
  worker: Worker,
  number: Int,
  slip: Slip,
  assumed: Class,
) {
  var cents = Int(slip.regular)
  if slip.overtime is some((pay, extra)) {
    ordinary = if terms.excludes_overtime {
      (Int(pay) * extra.ordinary.0).ceil_div(extra.ordinary.1)
    } else {
      Int(pay)
    }

    cents += ordinary
    count(edit tally, "overtime_premium", pay - ordinary)
  }

  // The hours outside come first, and then the classes from the lowest rate, as they do in a tie.
  var hours_by_name = Map<Text, Int>.of_pairs([("outside_policy", 0)])
  for class in ranked_classes(terms) { hours_by_name[class.name] = 0 }
  for i, shift in slip.recorded {
    if shift is some((class, hours)) and worker.does(class) {
      is_inside = terms.run.day_list().has(first_day(number) + i)
      hours_by_name[if is_inside { class.name } else { "outside_policy" }] += hours
    }
  }

  paid = slip.hours else 0
  recorded = hours_by_name.values().sum()
  var unrecorded_cents = cents
  if paid > 0 and recorded <= paid {
    shares = shares_of(cents, hours_by_name.values() + [paid - recorded])
    for i, name in hours_by_name.keys() { count(edit tally, name, shares[i]) }
    unrecorded_cents = shares[shares.size - 1]
  }

  inside = unrecorded_cents * slip_days_inside(terms, number) / slip_days
  count(edit tally, assumed.name, inside)
  count(edit tally, "outside_policy", unrecorded_cents - inside)
}

// Each gets its whole cents, and the odd ones go to those that lost the most by that.
fn shares_of(cents: Int, hours: [Int]) -> List<Int> {
  paid = hours.sum()
  var shares = hours.map(each => cents * each / paid)
  by_loss = List.filled_by(hours.size, i => i).sorted_by(i => -(cents * hours[i] % paid))
  odd_cents = cents - shares.sum()
  for i in by_loss[..odd_cents] { shares[i] += 1 }
  shares
}

pub fn highest_class(worker: Worker, terms: Terms) -> Class {
  ranked_classes(terms).last_where(class => worker.does(class)) else panic("they have a class")
}

// What a slip's wages would be, if the policy excluded no overtime premium.
pub fn gross_tally(worker: Worker, terms: Terms, number: Int, assumed: Class) -> Tally {
  var tally = Tally()
  if worker.slips[number] is some(slip) {
    count_slip(
      edit tally,
      Terms { ..terms, excludes_overtime: false },
      worker,
      number,
      slip,
      assumed,
    )
  }

  tally
}

pub fn gross_tallies(worker: Worker, terms: Terms) -> List<Tally> {
  slip_numbers.map(number => gross_tally(worker, terms, number, highest_class(worker, terms)))
}

pub fn payment_days_inside(payment: Payment, terms: Terms) -> List<Int> {
  payment.run.day_list().filter(number => terms.run.day_list().has(number))
}

// The cents in each class from the lowest, in those of the four slips' `wages` that it follows.
pub fn cents_followed(payment: Payment, terms: Terms, wages: [Tally]) -> List<Int> {
  numbers = slip_numbers.filter(number => {
    payment.kind is :leave
      or payment_days_inside(payment, terms).any(each => slip_number_of(each) == number)
  })

  ranked_classes(terms).map(class => numbers.sum(number => wages[number].get(class.name) else 0))
}

pub fn count_payment(
  edit tally: Tally,
  terms: Terms,
  worker: Worker,
  payment: Payment,
  wages: [Tally],
) {
  var cents = Int(payment.cents)
  if payment.kind is :severance { return count(edit tally, "severance", cents) }
  if payment.kind is :expenses {
    shown = min(cents, Int(payment.receipts else 0))
    count(edit tally, "expenses", shown)
    cents -= shown
  }

  charge = cents * payment_days_inside(payment, terms).size / payment.run.day_list().size
  count(edit tally, "outside_policy", cents - charge)
  followed = cents_followed(payment, terms, wages)
  if followed.sum() == 0 {
    return count(edit tally, highest_class(worker, terms).name, charge)
  }

  for i, share in shares_of(charge, followed) {
    count(edit tally, ranked_classes(terms)[i].name, share)
  }
}

pub fn tally_of_world(world: World) -> Tally {
  var tally = Tally()
  for worker in world.workers {
    highest = highest_class(worker, world.terms)
    for i, slip in worker.slips {
      if slip is some(given) {
        count_slip(edit tally, world.terms, worker, i, given, highest)
      }
    }

    for payment in worker.other_pay() {
      count_payment(edit tally, world.terms, worker, payment, gross_tallies(worker, world.terms))
    }
  }

  for contractor in world.contractors {
    for bill in contractor.invoices { count_invoice(edit tally, world.terms, contractor, bill) }
  }

  tally
}

fn per_10_000(cents: Int, parts: Int) -> Int { (cents * parts + 5000) / 10_000 }

pub fn premium_for(terms: Terms, tally: Tally) -> Int {
  var cents =
    Class.all.sum(class => per_10_000(tally.get(class.name) else 0, terms.cents_per_100(class)))
  for credit in terms.credits { cents -= per_10_000(cents, (credit else 0).units) }

  bands = terms.size_bands()
  var size_discount = 0
  for i, band in bands {
    top = if bands.get(i + 1) is some(next) { min(next.over.units, cents) } else { cents }
    size_discount += per_10_000(max(top - band.over.units, 0), band.percent.units)
  }

  cents -= size_discount
  for class in Class.all {
    if tally.has(class.name) { cents = max(cents, terms.class_minimum(class)) }
  }

  max(cents, Int(terms.minimum))
}
