// Turns the pay in each class into a premium.
import ./money { Amount, Money, TooLarge, nearest_percent }
import ./policy { Band, Bands, Code, Policy, Rate }

// The pay in each class. A class that's left out has none.
pub type Payroll = Map<Code, Amount>

pub data ClassPremium { class: Code, pay: Amount, premium: Amount }
pub data Discount { name: Text, amount: Amount }

// A premium, with each step that led to it.
pub data Premium {
  classes: List<ClassPremium>,
  before_discounts: Amount,
  discounts: List<Discount>,
  minimum: Amount,
  added_for_minimum: Amount,
  total: Amount,
}

// The premium on `cents` of pay, to the nearest cent, with a half going up.
pub spec fn cents_at_rate(cents: Int, rate: Rate) -> Int {
  (cents * rate.units + 50_0000) / 100_0000
}

// What's left of the premium once its first `count` discounts are taken off.
pub spec fn Premium.left_after(self, count: Int) -> Int {
  @before_discounts.units - @discounts[..count].sum(discount => discount.amount.units)
}

// Each band's percentage of the part of `cents` that's between its start and the next band's.
pub spec fn cents_off_for_size(bands: [Band], cents: Int) -> Int {
  range_list(0, bands.size).sum(i => cents_off_in_band(bands, i, cents))
}

pub spec fn cents_off_in_band(bands: [Band], i: Int, cents: Int) -> Int {
  band = bands.get(i) else return 0
  top = if bands.get(i + 1) is some(next) { min(cents, next.over.units) } else { cents }
  nearest_percent(max(top - band.over.units, 0), band.percent)
}

pub fn rate(policy: Policy, payroll: Payroll) -> Premium fails TooLarge {
  // Each of the policy's classes has one row, in which its pay is charged at its rate.
  claim if succeeds {
    result.classes.size == policy.classes.size and every i, entry in policy.classes.entry_list() {
      row = result.classes[i]
      row.class == entry.key
        and row.pay == (payroll.get(entry.key) else 0)
        and row.premium.units == cents_at_rate(row.pay.units, entry.value.rate)
    }
  }

  // Each credit is its percentage of what the earlier ones left. The size discount, if there is
  // one, is on what they all left, and there's no other.
  claim if succeeds {
    count = policy.credits.size
    result.discounts.size == count + min(policy.size_discount.size, 1)
      and (every i, credit in policy.credits {
        result.discounts[i].name == credit.name
          and result.discounts[i].amount.units
            == nearest_percent(result.left_after(i), credit.percent)
      })
      and (policy.size_discount.is_empty()
        or result.discounts[count].amount.units
          == cents_off_for_size(policy.size_discount, result.left_after(count)))
  }

  // The steps that are shown lead to the total.
  claim if succeeds {
    result.before_discounts.units == result.classes.sum(class => class.premium.units)
      and result.total.units
        == result.before_discounts.units
          - result.discounts.sum(discount => discount.amount.units)
          + result.added_for_minimum.units
  }

  // The total is what the discounts left or the minimum, whichever is more.
  claim if succeeds {
    result.total.units == max(result.left_after(result.discounts.size), result.minimum.units)
  }

  // That minimum is the highest of the policy's and those of the classes that have pay.
  claim if succeeds { result.minimum >= policy.minimum }
  claim if succeeds {
    every code, class in policy.classes {
      if (payroll.get(code) else 0) > 0 { result.minimum >= class.minimum }
    }
  }

  claim if succeeds {
    result.minimum == policy.minimum or any code, class in policy.classes {
      (payroll.get(code) else 0) > 0 and result.minimum == class.minimum
    }
  }

  // No discounts, however many, can raise the premium or take it below the policy's minimum.
  claim if succeeds {
    policy.minimum <= result.total <= max(result.before_discounts, result.minimum)
  }

  var classes = List<ClassPremium>(), before_discounts: Amount = 0
  for code, class in policy.classes {
    pay = payroll.get(code) else 0
    premium = Money(pay).mul_div(class.rate.units, 100_0000, :half_up) else fail TooLarge {}
    classes.push(ClassPremium { class: code, pay, premium })
    before_discounts = money.add(before_discounts, premium)
  }

  (discounts, discounted) = apply_discounts(policy, before_discounts)
  minimum = minimum_for(policy, payroll)
  total = max(discounted, minimum)
  Premium {
    classes,
    before_discounts,
    discounts,
    minimum,
    added_for_minimum: total - discounted,
    total,
  }
}

// Takes each credit off what the earlier ones left, and then the size discount.
fn apply_discounts(policy: Policy, premium: Amount) -> (List<Discount>, Amount) {
  claim result.1 <= premium
  claim result.1.units == premium.units - result.0.sum(discount => discount.amount.units)

  var discounts = List<Discount>(), left = premium
  for credit in policy.credits {
    amount = money.percent_of(left, credit.percent)
    discounts.push(Discount { name: credit.name, amount })
    left -= amount
  }

  if not policy.size_discount.is_empty() {
    amount = size_discount(policy.size_discount, left)
    discounts.push(Discount { name: "Size discount", amount })
    left -= amount
  }

  (discounts, left)
}

fn size_discount(bands: Bands, premium: Amount) -> Amount {
  claim result <= premium
  claim result.units == cents_off_for_size(bands, premium.units)

  var discount: Amount = 0, below = premium
  for at, band in reverse bands {
    invariant discount.units + below.units <= premium.units
    invariant below == if bands.get(at) is some(next) { min(premium, next.over) } else { premium }
    invariant discount.units
      == range_list(at, bands.size).sum(i => cents_off_in_band(bands, i, premium.units))

    if below > band.over {
      discount += money.percent_of(below - band.over, band.percent)
      below = band.over
    }
  }

  discount
}

fn minimum_for(policy: Policy, payroll: Payroll) -> Amount {
  var minimum = policy.minimum
  for code, class in policy.classes {
    if (payroll.get(code) else 0) > 0 { minimum = max(minimum, class.minimum) }
  }

  minimum
}

// Swaps one payee's pay for other pay. `before` is a part of `payroll`.
pub fn replaced(take payroll: Payroll, before: Payroll, after: Payroll) -> Payroll {
  for class, pay in before { payroll[class] -= pay }
  for class, pay in after { payroll.get_or_insert(class, 0) += pay }
  payroll
}
