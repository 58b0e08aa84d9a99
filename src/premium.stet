// Turns the pay in each class into a premium.
import ./money { Amount, Money, Percent, TooLarge }
import ./policy { Bands, Code, Policy }

// The pay in each class. A class that's left out has none.
pub type Payroll = Map<Code, Amount>

pub data ClassPremium { class: Code, pay: Amount, premium: Amount }
pub data Discount { name: Text, amount: Amount }

// A premium, with each step that led to it.
pub data Premium {
  classes: List<ClassPremium>,
  before_discounts: Amount,
  discounts: List<Discount>,
  minimum: Amount,
  added_for_minimum: Amount,
  total: Amount,
}

pub fn rate(policy: Policy, payroll: Payroll) -> Premium fails TooLarge {
  // The steps that are shown lead to the total.
  claim if succeeds {
    result.before_discounts.units == result.classes.sum(class => class.premium.units)
      and result.total.units
        == result.before_discounts.units
          - result.discounts.sum(discount => discount.amount.units)
          + result.added_for_minimum.units
  }

  // The total meets every minimum that applies, and only a minimum can raise it.
  claim if succeeds { result.total >= policy.minimum }
  claim if succeeds {
    every code, class in policy.classes {
      if (payroll.get(code) else 0) > 0 { result.total >= class.minimum }
    }
  }

  claim if succeeds {
    result.total <= result.before_discounts
      or result.total == policy.minimum
      or any code, class in policy.classes {
        (payroll.get(code) else 0) > 0 and result.total == class.minimum
      }
  }

  var classes = List<ClassPremium>(), before_discounts: Amount = 0
  for code, class in policy.classes {
    pay = payroll.get(code) else 0
    premium = Money(pay).mul_div(class.rate.units, 100_0000, :half_up) else fail TooLarge {}
    classes.push(ClassPremium { class: code, pay, premium })
    before_discounts = money.add(before_discounts, premium)
  }

  (discounts, discounted) = apply_discounts(policy, before_discounts)
  minimum = minimum_for(policy, payroll)
  total = max(discounted, minimum)
  Premium {
    classes,
    before_discounts,
    discounts,
    minimum,
    added_for_minimum: total - discounted,
    total,
  }
}

// Takes each credit off what the earlier ones left, and then the size discount.
fn apply_discounts(policy: Policy, premium: Amount) -> (List<Discount>, Amount) {
  claim result.1 <= premium
  claim result.1.units == premium.units - result.0.sum(discount => discount.amount.units)

  var discounts = List<Discount>(), left = premium
  for credit in policy.credits {
    amount = money.percent_of(left, credit.percent)
    discounts.push(Discount { name: credit.name, amount })
    left -= amount
  }

  if not policy.size_discount.is_empty() {
    amount = size_discount(policy.size_discount, left)
    discounts.push(Discount { name: "Size discount", amount })
    left -= amount
  }

  (discounts, left)
}

fn size_discount(bands: Bands, premium: Amount) -> Amount {
  claim result <= premium

  var discount: Amount = 0, below = premium
  for band in reverse bands {
    invariant discount.units + below.units <= premium.units

    if below > band.over {
      discount += money.percent_of(below - band.over, band.percent)
      below = band.over
    }
  }

  discount
}

fn minimum_for(policy: Policy, payroll: Payroll) -> Amount {
  var minimum = policy.minimum
  for code, class in policy.classes {
    if (payroll.get(code) else 0) > 0 { minimum = max(minimum, class.minimum) }
  }

  minimum
}
