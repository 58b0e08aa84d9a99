// Pay that has no time records of its own, and so follows the employee's wages into their classes.
import ./ledger { Basis, Kind, Line, Part }
import ./money { Amount, Money, TooLarge }
import ./period { Period }
import ./policy { Code }
import ./totals { Totals }

pub data OtherPay {
  kind: Kind,
  period: Period,  // The time that a bonus rewards, or the days off.
  amount: Amount,
  receipts: Amount? = none,  // The amount that receipts show.
} where kind is :expenses or receipts is none, "only expenses can have receipts"

// Takes out severance and expenses with receipts, and charges the share of the rest that's inside
// the policy by calendar days. `ranked` are the employee's classes from the lowest to the highest,
// and `wages` are all that it could follow.
internal fn OtherPay.place(
  self,
  payee: Str,
  ranked: [Code],
  wages: [Line],
  policy_period: Period,
) -> Line fails TooLarge {
  severance: Amount = if @kind is :severance { @amount } else { 0 }
  expenses: Amount = min(@receipts else 0, @amount)
  counted: Amount = @amount - severance - expenses
  var parts = List<Part>(), charge: Amount = 0
  if @period.overlap(policy_period) is some(inside) {
    charge = money.share(counted, inside.days(), @period.days(), :down)
    parts = split(charge, inside, ranked, @wages_followed(inside, ranked, wages))
  }

  parts.push(ledger.excluded(severance, :severance))
  parts.push(ledger.excluded(expenses, :expenses))
  parts.push(ledger.excluded(counted - charge, :outside_policy))
  Line(payee, none, @kind, @period, @amount, parts)
}

// Returns the cents charged in each of `classes`, for the wages that this payment follows. `inside`
// is its days inside the policy.
fn OtherPay.wages_followed(self, inside: Period, classes: [Code], wages: [Line]) -> List<Int>
    fails TooLarge {
  var totals = Totals.of([])
  for line in wages {
    if @kind is :leave or line.period.overlap(inside) is not none { totals.add(line.parts) }
  }

  classes.map(class => (totals.by_class.get(class) else 0).units)
}

// Splits the charge in proportion to the wages `followed` in each class. In a tie, an odd cent goes
// to the earlier class, which is the lower.
fn split(charge: Amount, days: Period, ranked: [Code], followed: [Int]) -> List<Part> {
  highest = ranked[ranked.size - 1]
  if ranked.size == 1 {
    return [ledger.charged(charge, highest, :only_class, [days])]
  }

  shares = Money(charge).split_by_weights(followed)
    else return [ledger.charged(charge, highest, :no_wages, [days])]

  var parts = List<Part>()
  for i, class in ranked {
    parts.push(ledger.charged(shares[i], class, :as_wages, [days]))
  }

  parts
}
