// Finds the missing documents that would lower a premium, by rating the payroll again with them.
import json { Json }
import ./baseline { Baseline }
import ./hours_paid
import ./ledger { Line }
import ./money { Amount, TooLarge }
import ./period { Period }
import ./policy { Code, Policy }
import ./premium { Payroll }
import ./prospect { Document, EmployeeProspect, Prospect, SubcontractorProspect }
import ./records { Records }

pub data Request {
  payee: Text,
  document: Document,
  periods: List<Period>,
  saving: Amount,  // What it could save by itself. It's 0 if it only helps along with others.
}

pub data Missing {
  documents: List<Request>,   // The largest saving is first.
  premium_with_all: Amount,   // Minimums and size bands keep the savings from simply adding up.
  first_alone: Bool = false,  // That premium is the first document's, and all of them cost more.
}

Missing is Json { omits_defaults = true }

// A class that a payee's time records could show, and their pay with that and every other document.
type Hope {
  class: Code,
  minimum: Amount,
  payroll: Payroll,
  // Their pay but for hours paid that save nothing alone, if they have any.
  without_hours: Payroll?,
}

// A payee, and what's to be asked of them. Their hopes rise in rate and fall in minimum.
type Lead {
  prospect: Prospect,
  minimums: List<Amount>,  // Those of all their classes.
  hopes: List<Hope>,
  requests: List<Request>,
}

// No one saving would take the premium below `floor`.
spec fn stays_above(baseline: Baseline, floor: Amount, requests: [Request]) -> Bool {
  every request in requests { request.saving.units <= baseline.premium.units - floor.units }
}

// `lines` is the records' ledger, and `payroll` is its total.
pub fn find(policy: Policy, records: Records, lines: [Line], payroll: Payroll) -> Missing
    fails TooLarge {
  // A document is only asked for if the documents save something, and no less than it does alone.
  claim if succeeds and premium.rate(policy, payroll) returns now {
    together = now.total.units - result.premium_with_all.units
    every request in result.documents { together > 0 and together >= request.saving.units }
  }

  // Nothing that's promised is below the policy's minimum.
  claim if succeeds { result.premium_with_all >= policy.minimum }

  baseline = Baseline { policy, payroll, premium: premium.rate(policy, payroll).total }
  var leads = List<Lead>(), rest = lines
  for employee in records.employees {
    var theirs = EmployeeProspect(employee, rest[..employee.line_count()], policy)
    hours_paid.choose_periods(edit theirs, baseline)
    leads.push(lead_for(baseline, :employee(theirs)))
    rest = rest[employee.line_count()..]
  }

  for subcontractor in records.subcontractors {
    theirs = SubcontractorProspect(subcontractor, rest[..subcontractor.invoices.size])
    leads.push(lead_for(baseline, :subcontractor(theirs)))
    rest = rest[subcontractor.invoices.size..]
  }

  ceiling = best_ceiling(baseline, leads)
  for edit lead in leads {
    if lead.payroll_forgoing_hours(policy, ceiling) is not none {
      lead.requests.retain(request => request.document != :hours_paid)
    }
  }

  keep_useful(baseline, leads, ceiling)
}

fn lead_for(baseline: Baseline, take prospect: Prospect) -> Lead fails TooLarge {
  from prospect
  proved require baseline.premium >= baseline.policy.minimum
  claim if succeeds {
    stays_above(baseline, baseline.policy.minimum, result.requests)
  }

  ranked = prospect.classes()
  var requests = List<Request>()
  for document in Document.all {
    periods = prospect.periods_without(document)
    if periods.is_empty() { continue }
    var lowest = baseline.premium
    for class in classes_to_try(ranked, [document]) {
      payroll = prospect.payroll_with([document], class)
      lowest = min(lowest, baseline.premium_with(prospect.payroll(), payroll))
    }

    requests.push(Request {
      payee: prospect.payee(),
      document,
      periods,
      saving: baseline.premium - lowest,
    })
  }

  documents = requests.map(request => request.document)
  others = documents.filter(document => document != :hours_paid)
  are_hours_in_doubt =
    requests.any(request => request.document is :hours_paid and request.saving == 0)
  var hopes = List<Hope>()
  for class in classes_to_try(ranked, documents) {
    minimum = baseline.policy.class(class).minimum
    if hopes.all(cheaper => minimum < cheaper.minimum) {
      payroll = prospect.payroll_with(documents, class)
      without_hours = if are_hours_in_doubt {
        some(prospect.payroll_with(others, class))
      } else {
        none
      }

      hopes.push(Hope { class, minimum, payroll, without_hours })
    }
  }

  minimums = ranked.map(class => baseline.policy.class(class).minimum)
  Lead { prospect, minimums, hopes, requests }
}

// The class only matters to time records.
fn classes_to_try(ranked: [Code], documents: [Document]) -> [Code] {
  from ranked

  if documents.has(:time_records) { ranked } else { ranked[..1] }
}

// One payee's class can bring in a minimum that undoes what the others save, so the classes have to
// be chosen together. Under a ceiling on minimums, each payee's lowest rate is the best for all.
// This returns the ceiling that gives the lowest premium with every document. In a tie it's the one
// that forgoes the fewest hours paid, which leaves that choice to `keep_useful`.
fn best_ceiling(baseline: Baseline, leads: [Lead]) -> Amount fails TooLarge {
  ceilings = Set.of(leads.flat_map(lead => lead.minimums)).keys().sorted()
  outcomes = ceilings.map(ceiling => {
    forgone = leads.count(lead => lead.payroll_forgoing_hours(baseline.policy, ceiling) is not none)
    (premium.rate(baseline.policy, hoped_payroll(baseline, leads, ceiling)).total, forgone)
  })

  best = outcomes.find_min_by(outcome => outcome) else return 0  // There are no payees.
  ceilings[best]
}

// The firm's payroll once every document is supplied, but for hours paid that would do harm.
fn hoped_payroll(baseline: Baseline, leads: [Lead], ceiling: Amount) -> Payroll {
  var payroll = Payroll()
  for lead in leads {
    theirs =
      lead.payroll_forgoing_hours(baseline.policy, ceiling) else lead.hope_under(ceiling).payroll
    payroll = premium.replaced(payroll, Map(), theirs)
  }

  payroll
}

// Returns their lowest-rated class with a minimum of at most `ceiling`, or else the one that's
// nearest to that.
fn Lead.hope_under(self, ceiling: Amount) -> read Hope {
  @hopes.first_where(hope => hope.minimum <= ceiling) else @hopes[@hopes.size - 1]
}

// A minimum can hide the harm that the hours paid would do once the other documents are in. If this
// payee's would do harm, this returns their pay with just the others.
fn Lead.payroll_forgoing_hours(self, policy: Policy, ceiling: Amount) -> read Payroll? {
  from self

  hope = @hope_under(ceiling)
  without = try hope.without_hours
  if burden(policy, without, ceiling) < burden(policy, hope.payroll, ceiling) {
    without
  } else {
    none
  }
}

// Orders one payee's payrolls: by how far they'd raise the ceiling, and then by their exact cost.
fn burden(policy: Policy, payroll: Payroll, ceiling: Amount) -> (Amount, i128) {
  var minimum = ceiling, cost: i128 = 0
  for code, pay in payroll {
    minimum = max(minimum, policy.class(code).minimum)
    cost += i128(pay.units) * policy.class(code).rate.units
  }

  (minimum, cost)
}

// A document that saves nothing by itself can still matter, as when two certificates are both
// needed to be rid of a class's minimum. So this supposes that every document is supplied, and
// then drops each of those that the lower premium doesn't depend on.
fn keep_useful(baseline: Baseline, take leads: List<Lead>, ceiling: Amount) -> Missing
    fails TooLarge {
  proved require baseline.premium >= baseline.policy.minimum
  proved require every lead in leads {
    stays_above(baseline, baseline.policy.minimum, lead.requests)
  }

  claim if succeeds {
    result.documents.is_empty() or result.premium_with_all < baseline.premium
  }

  claim if succeeds { result.premium_with_all >= baseline.policy.minimum }
  claim if succeeds {
    stays_above(baseline, result.premium_with_all, result.documents)
  }

  // Rounding, or a minimum that the hours paid bring in, can leave the documents together no better
  // than the best of them is by itself.
  alone = lowest_with_one(baseline, leads)
  var payroll = hoped_payroll(baseline, leads, ceiling)

  // One that was kept may only have helped along with one that was dropped later, so this goes on
  // until a whole round drops nothing.
  var lowest = premium.rate(baseline.policy, payroll).total, has_dropped = true
  while has_dropped {
    invariant every lead in leads { stays_above(baseline, alone, lead.requests) }
    invariant has_dropped or lowest < alone or every lead in leads { lead.all_save() }

    has_dropped = false
    for at, edit lead in leads {
      invariant has_dropped or lowest < alone or every i in 0..at { leads[i].all_save() }

      doubtful = lead.documents_that_save_nothing()
      prove doubtful.is_empty() == lead.all_save()
      for document in doubtful {
        without = lead.withdrawn(payroll, document, ceiling)
        premium_without = premium.rate(baseline.policy, without).total
        if premium_without <= lowest or lowest >= alone {
          lead.requests.retain(request => request.document != document)
          (payroll, lowest, has_dropped) = (without, premium_without, true)
        }
      }
    }
  }

  useful = leads.flat_map(lead => lead.requests)
  Missing {
    documents: useful.sorted_by(request => -request.saving.units),
    premium_with_all: min(lowest, alone),
    first_alone: useful.size > 1
      and lowest > alone
      and lowest_with_requested(baseline, leads) > alone,
  }
}

// The premium with just the documents that are still requested. The classes are chosen again, since
// the first choice may have counted on a document that has been dropped.
fn lowest_with_requested(baseline: Baseline, take leads: List<Lead>) -> Amount fails TooLarge {
  for edit lead in leads {
    documents = lead.documents()
    for edit hope in lead.hopes {
      hope.payroll = lead.prospect.payroll_with(documents, hope.class)
      hope.without_hours = none
    }
  }

  premium.rate(baseline.policy, hoped_payroll(baseline, leads, best_ceiling(baseline, leads))).total
}

fn lowest_with_one(baseline: Baseline, leads: [Lead]) -> Amount {
  proved require baseline.premium >= baseline.policy.minimum
  proved require every lead in leads {
    stays_above(baseline, baseline.policy.minimum, lead.requests)
  }

  claim baseline.policy.minimum <= result <= baseline.premium
  claim every lead in leads { stays_above(baseline, result, lead.requests) }

  var lowest = baseline.premium
  for lead in leads {
    for request in lead.requests { lowest = min(lowest, baseline.premium - request.saving) }
  }

  lowest
}

spec fn Lead.all_save(self) -> Bool {
  every request in @requests { request.saving > 0 }
}

fn Lead.documents(self) -> List<Document> { @requests.map(request => request.document) }

fn Lead.documents_that_save_nothing(self) -> List<Document> {
  @requests.filter(request => request.saving == 0).map(request => request.document)
}

// `payroll` is the firm's with all that's asked of this payee. Returns it without one document.
fn Lead.withdrawn(self, payroll: Payroll, document: Document, ceiling: Amount) -> Payroll
    fails TooLarge {
  class = @hope_under(ceiling).class
  supplied = @documents()
  others = supplied.filter(other => other != document)
  premium.replaced(
    payroll,
    @prospect.payroll_with(supplied, class),
    @prospect.payroll_with(others, class),
  )
}
