import ./policy { Band, Credit }
import ./samples { plain_policy }

fn pay(rope: Amount, office: Amount) -> Payroll {
  Map.of_pairs([("rope", rope), ("office", office)])
}

test "each class has its own rate, and is rounded to the nearest cent" {
  premium = rate(plain_policy(), pay(10_000, 20_001))
  expect premium.classes.map(class => class.premium) == [2000, 0, 100.01]
  expect premium.total == 2100.01
}

test "credits compound, and each size band discounts only its own part" {
  policy = Policy {
    ..plain_policy(),
    credits: [Credit { name: "Safety", percent: 10 }, Credit { name: "Renewal", percent: 5 }],
    size_discount: [
      Band { over: 5000, percent: 5 },
      Band { over: 15_000, percent: 10 },
      Band { over: 50_000, percent: 20 },
    ],
  }

  premium = rate(policy, pay(100_000, 0))
  expect premium.discounts.map(discount => discount.amount) == [2000, 900, 710]
  expect premium.total == 16_390
}

test "the minimum comes after the discounts" {
  policy = Policy {
    ..plain_policy(),
    credits: [Credit { name: "Half", percent: 50 }],
    minimum: 150,
  }

  premium = rate(policy, pay(1000, 0))
  expect (premium.added_for_minimum, premium.total) == (50, 150)
  expect rate(policy, Map()).total == 150
}

test "a class's minimum applies only if it has pay" {
  var policy = Policy { ..plain_policy(), minimum: 100 }
  policy.classes["rope"].minimum = 900
  expect rate(policy, pay(0, 1000)).total == 100
  expect rate(policy, pay(0.01, 1000)).total == 900
}

test "a premium that's too large is refused" {
  var policy = plain_policy()
  policy.classes["rope"].rate = 200
  expect rate(policy, pay(Money.units(Int.max_value()), 0)) fails TooLarge {}
}

test "more pay never costs less" (
  credits: List<Credit>,
  percents: List<Percent>,
  cents: u16,
  more: u8,
) {
  var bands = List<Band>()
  for i, percent in percents { bands.push(Band { over: Money.units(7 * i), percent }) }
  policy = Policy { ..plain_policy(), credits, size_discount: bands }
  expect rate(policy, pay(Money.units(cents), 0)).total
    <= rate(policy, pay(Money.units(Int(cents) + more), 0)).total
}
