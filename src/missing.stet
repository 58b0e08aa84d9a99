// Finds the missing documents that would lower a premium, by rating the payroll again with them.
// `find` takes five steps:
//
// 1. Each payee becomes a prospect, which knows the documents that they lack and where each would
//    move their pay (prospect.stet). Whether the hours paid are among those is for hours_paid.stet.
// 2. Each of those documents is priced by itself, against the audit as it stands, or baseline. A
//    prospect with those requests is a lead.
// 3. The documents are priced together. For that, each lead gets a hope, which is the documents to
//    send and the class for time records to show. Minimums make those depend on each other, so
//    hope.stet chooses them for the whole firm at once, under a ceiling on minimums.
// 4. A document that saves nothing by itself is dropped, unless the others need it.
// 5. What's left is listed, with the premium that it could lead to.
import json { Json }
import ./baseline { Baseline }
import ./hope { Hope, Hopes }
import ./hours_paid
import ./ledger { Line }
import ./money { Amount, TooLarge }
import ./period { Period }
import ./policy { Policy }
import ./premium { Payroll }
import ./prospect { Document, EmployeeProspect, Prospect, SubcontractorProspect }
import ./records { Records }

pub data Request {
  payee: Text,
  document: Document,
  periods: List<Period>,
  saving: Amount,  // What it could save by itself. It's 0 if it only helps along with others.
}

pub data Missing {
  documents: List<Request>,   // The largest saving is first.
  premium_with_all: Amount,   // Minimums and size bands keep the savings from simply adding up.
  first_alone: Bool = false,  // That premium is the first document's, and all of them cost more.
}

Missing is Json { omits_defaults = true }

// A payee, and the documents that are to be asked of them so far.
type Lead { prospect: Prospect, requests: List<Request> }

// No one saving would take the premium below `floor`.
spec fn stays_above(baseline: Baseline, floor: Amount, requests: [Request]) -> Bool {
  every request in requests { request.saving.units <= baseline.premium.units - floor.units }
}

// `lines` is the records' ledger, and `payroll` is its total.
pub fn find(policy: Policy, records: Records, lines: [Line], payroll: Payroll) -> Missing
    fails TooLarge {
  // A document is only asked for if the documents save something, and no less than it does alone.
  claim if succeeds and premium.rate(policy, payroll) returns now {
    together = now.total.units - result.premium_with_all.units
    every request in result.documents { together > 0 and together >= request.saving.units }
  }

  // Nothing that's promised is below the policy's minimum.
  claim if succeeds { result.premium_with_all >= policy.minimum }

  baseline = Baseline { policy, payroll, premium: premium.rate(policy, payroll).total }
  var leads = gather_leads(records, lines, baseline)
  alone = lowest_with_one(leads, baseline)
  hopes = hope.best(
    policy,
    leads.map(lead => Hopes(lead.prospect, hours_paid.choices(lead.requests), policy)),
  )

  for at, edit lead in leads {
    lead.requests.retain(request => hopes[at].documents.has(request.document))
  }

  together = drop_unneeded(edit leads, hopes, alone, baseline)

  // Rounding, or a minimum that the hours paid bring in, can leave the documents together no better
  // than the best of them is by itself. The figure is then that one's.
  Missing {
    documents: leads.flat_map(lead => lead.requests).sorted_by(request => -request.saving.units),
    premium_with_all: min(together, alone),
    first_alone: together > alone and do_all_cost_more(leads, alone, policy),
  }
}

// Steps 1 and 2. The ledger has each employee's lines and then each subcontractor's.
fn gather_leads(records: Records, lines: [Line], baseline: Baseline) -> List<Lead> fails TooLarge {
  claim if succeeds {
    every lead in result {
      stays_above(baseline, baseline.policy.minimum, lead.requests)
    }
  }

  var leads = List<Lead>(), rest = lines
  for employee in records.employees {
    var theirs = EmployeeProspect(employee, rest[..employee.line_count()], baseline.policy)
    hours_paid.choose_periods(edit theirs, baseline)
    leads.push(price_alone(:employee(theirs), baseline))
    rest = rest[employee.line_count()..]
  }

  for subcontractor in records.subcontractors {
    theirs = SubcontractorProspect(subcontractor, rest[..subcontractor.invoices.size])
    leads.push(price_alone(:subcontractor(theirs), baseline))
    rest = rest[subcontractor.invoices.size..]
  }

  leads
}

// Requests each document that the payee lacks, with the most that it could save by itself.
fn price_alone(take prospect: Prospect, baseline: Baseline) -> Lead fails TooLarge {
  from prospect
  claim if succeeds {
    stays_above(baseline, baseline.policy.minimum, result.requests)
  }

  var requests = List<Request>()
  for document in Document.all {
    periods = prospect.periods_without(document)
    if periods.is_empty() { continue }
    var lowest = baseline.premium
    for class in prospect.classes_to_try([document]) {
      payroll = prospect.payroll_with([document], class)
      lowest = min(lowest, baseline.premium_with(prospect.payroll(), payroll))
    }

    requests.push(Request {
      payee: prospect.payee(),
      document,
      periods,
      saving: baseline.premium - lowest,
    })
  }

  Lead { prospect, requests }
}

// The lowest premium that any one document gives by itself.
fn lowest_with_one(leads: [Lead], baseline: Baseline) -> Amount {
  proved require every lead in leads {
    stays_above(baseline, baseline.policy.minimum, lead.requests)
  }

  claim baseline.policy.minimum <= result <= baseline.premium
  claim every lead in leads { stays_above(baseline, result, lead.requests) }

  var lowest = baseline.premium
  for lead in leads {
    for request in lead.requests { lowest = min(lowest, baseline.premium - request.saving) }
  }

  lowest
}

// A document that saves nothing by itself can still matter, as when two certificates are both
// needed to be rid of a class's minimum. So this supposes that the `hopes` come true, and then
// drops each such document that the premium doesn't depend on. None is needed while that premium is
// no better than `alone`, which one document reaches. Returns the premium with those that are left.
fn drop_unneeded(
  edit leads: List<Lead>,
  take hopes: List<Hope>,
  alone: Amount,
  baseline: Baseline,
) -> Amount fails TooLarge {
  proved require every lead in leads { stays_above(baseline, alone, lead.requests) }

  claim if succeeds { result >= baseline.policy.minimum }
  claim if succeeds {
    every lead in leads { stays_above(baseline, alone, lead.requests) }
  }

  claim if succeeds {
    result < alone or every lead in leads { lead.all_save() }
  }

  var payroll = hope.total(hopes)

  // One that was kept may only have helped along with one that was dropped later, so this goes on
  // until a whole round drops nothing.
  var lowest = premium.rate(baseline.policy, payroll).total, has_dropped = true
  while has_dropped {
    invariant every lead in leads { stays_above(baseline, alone, lead.requests) }

    has_dropped = false
    for at, edit lead in leads {
      invariant has_dropped or lowest < alone or every i in 0..at { leads[i].all_save() }

      doubtful = lead.documents_that_save_nothing()
      for document in doubtful {
        lesser = hopes[at].without(document, lead.prospect)
        without = premium.replaced(copy payroll, hopes[at].payroll, lesser.payroll)
        premium_without = premium.rate(baseline.policy, without).total
        if premium_without <= lowest or lowest >= alone {
          lead.requests.retain(request => request.document != document)
          hopes[at] = lesser
          (payroll, lowest, has_dropped) = (without, premium_without, true)
        }
      }
    }
  }

  lowest
}

// Whether sending every document requested would cost more than `alone`, whatever classes the time
// records show. So those are chosen again, since the first choice may have counted on a document
// that has been dropped.
fn do_all_cost_more(leads: [Lead], alone: Amount, policy: Policy) -> Bool fails TooLarge {
  // A single document is all of them. Its own saving can beat its hope, by luck in an odd cent.
  if leads.sum(lead => lead.requests.size) <= 1 { return false }
  hopes = hope.best(policy, leads.map(lead => Hopes(lead.prospect, [lead.documents()], policy)))
  premium.rate(policy, hope.total(hopes)).total > alone
}

spec fn Lead.all_save(self) -> Bool {
  every request in @requests { request.saving > 0 }
}

fn Lead.documents(self) -> List<Document> { @requests.map(request => request.document) }

fn Lead.documents_that_save_nothing(self) -> List<Document> {
  @requests.filter(request => request.saving == 0).map(request => request.document)
}
