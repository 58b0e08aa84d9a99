// Pay that has no time records of its own, and so follows the employee's wages into their classes.
import ./ledger { Kind, Line, Part, Reason, cents, cents_charged, cents_excluded, cents_in_class }
import ./money { Amount, Money, TooLarge }
import ./period { Period }
import ./policy { Code }
import ./ranking { Ranking }
import ./totals { Totals }

pub data OtherPay {
  kind: Kind,
  period: Period,  // The time that a bonus rewards, or the days off.
  amount: Amount,
  receipts: Amount? = none,  // The amount that receipts show.
} where kind is :expenses or receipts is none, "only expenses can have receipts"

// Leave follows every pay period. Other pay follows those that have one of its days in the policy.
spec fn OtherPay.follows(self, paid: Period, policy_period: Period) -> Bool {
  first = max(max(@period.start(), paid.start()), policy_period.start())
  @kind is :leave or first < min(min(@period.end(), paid.end()), policy_period.end())
}

// The charge in a class, for those of `wages` that the payment follows.
spec fn OtherPay.cents_followed(self, class: Str, wages: [Line], policy_period: Period) -> Int {
  wages.sum(line => if @follows(line.period, policy_period) {
    cents_in_class(line.parts, class)
  } else {
    0
  })
}

// `cents` is less than a cent from `part` out of `whole` of the charge.
spec fn is_in_proportion(cents: Int, charge: Int, part: Int, whole: Int) -> Bool {
  (cents * whole - charge * part).abs() < whole
}

// Takes out severance and expenses with receipts, and charges the share of the rest that's inside
// the policy by calendar days. `wages` are all that it could follow.
internal fn OtherPay.place(
  self,
  payee: Str,
  ranked: Ranking,
  wages: [Line],
  policy_period: Period,
) -> Line fails TooLarge {
  spec left = if @kind is :severance { 0 } else { max(@amount.units - (@receipts else 0).units, 0) }
  spec whole = ranked.classes.sum(class => @cents_followed(class, wages, policy_period))

  claim if succeeds { result.pay == @amount }

  // All of severance is excluded, and nothing else is excluded as that.
  claim if succeeds {
    cents_excluded(result.parts, :severance) == if @kind is :severance { @amount.units } else { 0 }
  }

  // No more is excluded as expenses than the receipts show, and no less up to the whole payment.
  claim if succeeds {
    cents_excluded(result.parts, :expenses)
      == if @kind is :expenses { min((@receipts else 0).units, @amount.units) } else { 0 }
  }

  // What's left is shared by calendar days, and the rest of it is outside the policy.
  claim if succeeds {
    cents_charged(result.parts) == left * @period.days_in(policy_period) / @period.days()
  }

  claim if succeeds {
    cents_excluded(result.parts, :outside_policy) == left - cents_charged(result.parts)
  }

  // Each class has the share of the charge that it has of the wages followed, to within a cent.
  claim if succeeds and whole > 0 {
    every class in ranked.classes {
      is_in_proportion(
        cents_in_class(result.parts, class),
        cents_charged(result.parts),
        @cents_followed(class, wages, policy_period),
        whole,
      )
    }
  }

  // Pay is only in their own classes, and never below the highest without wages there to follow.
  claim if succeeds {
    every class: Text {
      if cents_in_class(result.parts, class) > 0 {
        ranked.classes.has(class)
          and (@cents_followed(class, wages, policy_period) > 0
            or (whole == 0 and class == ranked.highest()))
      }
    }
  }

  severance: Amount = if @kind is :severance { @amount } else { 0 }
  expenses: Amount = min(@receipts else 0, @amount)
  counted: Amount = @amount - severance - expenses
  var parts = List<Part>(), charge: Amount = 0
  if @period.overlap(policy_period) is some(inside) {
    charge = money.share(counted, inside.days(), @period.days(), :down)
    followed = @wages_followed(ranked.classes, wages, policy_period)
    prove followed.sum() == whole
    parts = split(charge, inside, ranked, followed)
  }

  prove if whole > 0 {
    every class in ranked.classes {
      is_in_proportion(
        cents_in_class(parts, class),
        charge.units,
        @cents_followed(class, wages, policy_period),
        whole,
      )
    }
  }

  spec charges = parts
  parts.push(ledger.excluded(severance, :severance))
  parts.push(ledger.excluded(expenses, :expenses))
  parts.push(ledger.excluded(counted - charge, :outside_policy))
  prove cents_charged(parts) == charge.units
  prove every class: Text {
    cents_in_class(parts, class) == cents_in_class(charges, class)
  }

  Line(payee, none, @kind, @period, @amount, parts)
}

// Returns the cents charged in each of `classes`, for the wages that this payment follows.
fn OtherPay.wages_followed(self, classes: [Code], wages: [Line], policy_period: Period) -> List<Int>
    fails TooLarge {
  claim if succeeds {
    result.size == classes.size and every i, class in classes {
      result[i] == @cents_followed(class, wages, policy_period) and result[i] >= 0
    }
  }

  inside = @period.overlap(policy_period)
  var totals = Totals.of([])
  for at, line in wages {
    invariant every class: Text {
      totals.in_class(class) == @cents_followed(class, wages[..at], policy_period)
    }

    if @kind is :leave or (inside is some(days) and line.period.overlap(days) is not none) {
      totals.add(line.parts)
    }
  }

  classes.map(class => (totals.by_class.get(class) else 0).units)
}

// Splits the charge in proportion to the wages `followed` in each class. In a tie, an odd cent goes
// to the earlier class, which is the lower.
fn split(charge: Amount, days: Period, ranked: Ranking, followed: [Int]) -> List<Part> {
  proved require followed.size == ranked.classes.size
  proved require every weight in followed { weight >= 0 }

  claim cents(result) == charge.units and cents_charged(result) == charge.units
  claim every reason: Reason { cents_excluded(result, reason) == 0 }
  claim every class: Text {
    ranked.classes.has(class) or cents_in_class(result, class) == 0
  }

  claim every i, class in ranked.classes {
    if followed.sum() > 0 {
      is_in_proportion(cents_in_class(result, class), charge.units, followed[i], followed.sum())
    } else {
      i == ranked.classes.size - 1 or cents_in_class(result, class) == 0
    }
  }

  if ranked.classes.size == 1 {
    return [ledger.charged(charge, ranked.highest(), :only_class, [days])]
  }

  shares = Money(charge).split_by_weights(followed)
    else return [ledger.charged(charge, ranked.highest(), :no_wages, [days])]

  ledger.charged_to_each(ranked, shares, :as_wages, days)
}
