// Chooses what to hope for from each payee, so that the documents give the lowest premium together.
//
// But for minimums, each payee's lowest rate would be best. As it is, one payee's class can bring
// in a minimum that undoes what the others save. So each minimum is tried as a ceiling. Under it,
// every payee takes their lowest-rated class whose minimum is no higher, and the cheapest ceiling
// wins. Where the hours paid are in doubt, a payee has two choices of documents, and takes the one
// that's the lesser burden under that ceiling.
import ./money { Amount, TooLarge }
import ./policy { Code, Policy }
import ./premium { Payroll }
import ./prospect { Document, Prospect }

// Some of a payee's documents, the class that any time records show, and their pay as a result.
pub data Hope { documents: List<Document>, class: Code, payroll: Payroll }

fn Hope.new(prospect: Prospect, take documents: List<Document>, class: Str) -> Hope fails TooLarge {
  payroll = prospect.payroll_with(documents, class)
  Hope { documents, class, payroll }
}

pub fn Hope.without(self, document: Document, prospect: Prospect) -> Hope fails TooLarge {
  Hope(prospect, @documents.filter(other => other != document), @class)
}

// All the hopes that are worth trying for one payee.
pub type Hopes {
  ceilings: List<Amount>,      // The minimums of all their classes.
  by_class: List<ClassHopes>,  // They rise in rate and fall in minimum.
}

// One class's minimum, and a hope in that class for each choice of documents.
type ClassHopes { minimum: Amount, choices: List<Hope> }

// `choices` are the sets of documents that the payee could be asked for. The first has them all.
pub fn Hopes.new(prospect: Prospect, choices: [List<Document>], policy: Policy) -> Hopes
    fails TooLarge {
  classes = prospect.classes_to_try(choices[0])
  var by_class = List<ClassHopes>()
  by_class.reserve_exact(classes.size)
  for class in classes {
    minimum = policy.class(class).minimum
    if by_class.all(cheaper => minimum < cheaper.minimum) {
      by_class.push(ClassHopes {
        minimum,
        choices: choices.map(documents => Hope(prospect, documents, class)),
      })
    }
  }

  Hopes { ceilings: prospect.classes().map(class => policy.class(class).minimum), by_class }
}

// Returns one hope for each payee. Of two ceilings with the same premium, it takes the one that
// keeps more documents, which leaves it to missing.stet to say which of them are needed.
pub fn best(policy: Policy, take payees: List<Hopes>) -> List<Hope> fails TooLarge {
  ceilings = Set.of(payees.flat_map(payee => payee.ceilings)).keys().sorted()
  outcomes = ceilings.map(ceiling => {
    var payroll = Payroll(), documents = 0
    for payee in payees {
      hope = payee.under(ceiling, policy)
      payroll = premium.replaced(payroll, Map(), hope.payroll)
      documents += hope.documents.size
    }

    (premium.rate(policy, payroll).total, -documents)
  })

  cheapest = outcomes.find_min_by(outcome => outcome) else return []  // There are no payees.
  var chosen = List<Hope>()
  chosen.reserve_exact(payees.size)
  for payee in take payees { chosen.push(payee.under(ceilings[cheapest], policy)) }
  chosen
}

// The firm's payroll if all of these hopes came true.
pub fn total(hopes: [Hope]) -> Payroll {
  var payroll = Payroll()
  for hope in hopes { payroll = premium.replaced(payroll, Map(), hope.payroll) }
  payroll
}

// Takes their lowest-rated class with a minimum of at most `ceiling`, or else the one that's
// nearest to that. Then it takes the choice of documents with the least burden, and in a tie the
// first.
fn Hopes.under(self, ceiling: Amount, policy: Policy) -> read Hope {
  from self

  class = @by_class.first_where(each => each.minimum <= ceiling) else @by_class[@by_class.size - 1]
  if class.choices.size == 1 { return class.choices[0] }
  class.choices.min_by(hope => burden(hope.payroll, ceiling, policy)) else panic("there's a choice")
}

// What one payee's pay does to the firm: first how far it would raise the ceiling, and then its
// exact cost. The premium wouldn't show that cost while a minimum applies.
fn burden(payroll: Payroll, ceiling: Amount, policy: Policy) -> (Amount, i128) {
  var minimum = ceiling, cost: i128 = 0
  for code, pay in payroll {
    minimum = max(minimum, policy.class(code).minimum)
    cost += i128(pay.units) * policy.class(code).rate.units
  }

  (minimum, cost)
}
