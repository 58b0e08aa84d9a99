// Finds the missing documents that would lower a premium, by rating the payroll again with them.
import ./ledger { Line }
import ./money { Amount, Money, TooLarge }
import ./period { Period }
import ./policy { Code, Policy }
import ./premium { Payroll }
import ./prospect { Document, Prospect }
import ./records { Records }

pub data Request {
  payee: Text,
  document: Document,
  periods: List<Period>,
  saving: Amount,  // What it could save by itself. It's 0 if it only helps along with others.
}

pub data Missing {
  documents: List<Request>,  // The largest saving is first.
  premium_with_all: Amount,  // Minimums and size bands keep the savings from simply adding up.
}

// A payee, and what's to be asked of them.
type Lead { prospect: Prospect, hoped_class: Code, requests: List<Request> = [] }

// The audit as it stands, which each saving is measured from.
type Baseline { policy: read Policy, payroll: read Payroll, premium: Amount }

// `lines` has a line for each wage and then each invoice, and `payroll` is their total.
pub fn find(policy: Policy, records: Records, lines: [Line], payroll: Payroll) -> Missing
    fails TooLarge {
  // A document is only asked for if it saves something, or if the documents do together.
  claim if succeeds and premium.rate(policy, payroll) returns now {
    every request in result.documents { request.saving > 0 or result.premium_with_all < now.total }
  }

  // Nothing that's promised is below the policy's minimum.
  claim if succeeds { result.premium_with_all >= policy.minimum }

  baseline = Baseline { policy, payroll, premium: premium.rate(policy, payroll).total }
  var leads = List<Lead>(), rest = lines
  for employee in records.employees {
    theirs = prospect.of_employee(employee, rest[..employee.wages.size], policy)
    leads.push(baseline.lead(theirs, employee.ranked_classes(policy)))
    rest = rest[employee.wages.size..]
  }

  for firm in records.subcontractors {
    theirs = prospect.of_subcontractor(firm.name, rest[..firm.invoices.size], policy)
    leads.push(baseline.lead(theirs, [firm.class]))
    rest = rest[firm.invoices.size..]
  }

  baseline.keep_useful(leads)
}

// `ranked` are the payee's classes, from the lowest rate to the highest.
fn Baseline.lead(self, take prospect: Prospect, ranked: [Code]) -> Lead fails TooLarge {
  from prospect

  hoped_class = @cheapest_class(prospect, ranked)
  var requests = List<Request>()
  for document in Document.all {
    periods = prospect.periods_without(document)
    if periods.is_empty() { continue }
    with_it = @premium_with(prospect, document, hoped_class)
    saving = if with_it < @premium { @premium - with_it } else { 0 }
    requests.push(Request { payee: prospect.payee, document, periods, saving })
  }

  Lead { prospect, hoped_class, requests }
}

// Returns the class that time records would save the most by showing. If none saves anything by
// itself, it's the lowest-rated one whose minimum leaves room for other documents to help.
fn Baseline.cheapest_class(self, prospect: Prospect, ranked: [Code]) -> Code fails TooLarge {
  if prospect.periods_without(:time_records).is_empty() { return ranked[0] }
  premiums = ranked.map(class => @premium_with(prospect, :time_records, class))
  best = premiums.find_min_by(premium => premium) else panic("everyone has a class")
  if premiums[best] < @premium { return ranked[best] }
  ranked.first_where(class => @policy.class(class).minimum < @premium) else ranked[best]
}

fn Baseline.premium_with(self, prospect: Prospect, document: Document, hoped_class: Str) -> Amount
    fails TooLarge {
  before = prospect.payroll([], hoped_class)
  after = prospect.payroll([document], hoped_class)
  premium.rate(@policy, replaced(@payroll, before, after)).total
}

// A document that saves nothing by itself can still matter, as when two certificates are both
// needed to be rid of a class's minimum. So this supposes that every document is supplied, and
// then drops each of those that the lower premium doesn't depend on.
fn Baseline.keep_useful(self, take leads: List<Lead>) -> Missing fails TooLarge {
  claim if succeeds {
    every request in result.documents { request.saving > 0 or result.premium_with_all < @premium }
  }

  claim if succeeds { result.premium_with_all >= @policy.minimum }

  var payroll = copy @payroll
  for lead in leads { payroll = lead.moved(payroll, [], lead.documents()) }

  // One that was kept may only have helped along with one that was dropped later, so this goes on
  // until a whole round drops nothing.
  var lowest = premium.rate(@policy, payroll).total, has_dropped = true
  while has_dropped {
    invariant has_dropped or lowest < @premium or every lead in leads { lead.all_save() }

    has_dropped = false
    for at, edit lead in leads {
      invariant has_dropped or lowest < @premium or every i in 0..at { leads[i].all_save() }

      doubtful = lead.documents_that_save_nothing()
      prove doubtful.is_empty() == lead.all_save()
      spec had_dropped = has_dropped
      spec was = lowest
      spec before = lead
      for done, document in doubtful {
        invariant has_dropped
          or (not had_dropped
            and lowest == was
            and lead.requests == before.requests
            and (done == 0 or lowest < @premium))

        supplied = lead.documents()
        without = lead.moved(payroll, supplied, supplied.filter(other => other != document))
        premium_without = premium.rate(@policy, without).total
        if premium_without <= lowest or lowest >= @premium {
          lead.requests.retain(request => request.document != document)
          (payroll, lowest, has_dropped) = (without, premium_without, true)
        }
      }
    }
  }

  useful = leads.flat_map(lead => lead.requests)
  Missing {
    documents: useful.sorted_by(request => -request.saving.units),
    premium_with_all: lowest,
  }
}

spec fn Lead.all_save(self) -> Bool {
  every request in @requests { request.saving > 0 }
}

fn Lead.documents(self) -> List<Document> { @requests.map(request => request.document) }

fn Lead.documents_that_save_nothing(self) -> List<Document> {
  @requests.filter(request => request.saving == 0).map(request => request.document)
}

// Returns the firm's payroll once this payee has supplied `to` in place of `from`.
fn Lead.moved(self, payroll: Payroll, from: [Document], to: [Document]) -> Payroll fails TooLarge {
  replaced(payroll, @prospect.payroll(from, @hoped_class), @prospect.payroll(to, @hoped_class))
}

// `before` is a part of `payroll`.
fn replaced(take payroll: Payroll, before: Payroll, after: Payroll) -> Payroll {
  for class, pay in before { payroll[class] -= pay }
  for class, pay in after { payroll.get_or_insert(class, 0) += pay }
  payroll
}
