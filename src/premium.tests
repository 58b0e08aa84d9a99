import ./money { Percent }
import ./outcomes { statement_of }
import ./policy { Band, Credit }
import ./samples { ana, days, owners_policy, plain_policy, uninsured }
import ./wage { Wage }

fn pay(rope: Amount, office: Amount) -> Payroll {
  Map.of_pairs([("rope", rope), ("office", office)])
}

test "each class has its own rate, and is rounded to the nearest cent" {
  premium = rate(plain_policy(), pay(10_000, 20_001))
  expect premium.classes.map(class => class.premium) == [2000, 0, 100.01]
  expect premium.total == 2100.01
}

test "credits compound, and each size band discounts only its own part" {
  policy = Policy {
    ..plain_policy(),
    credits: [Credit { name: "Safety", percent: 10 }, Credit { name: "Renewal", percent: 5 }],
    size_discount: [
      Band { over: 5000, percent: 5 },
      Band { over: 15_000, percent: 10 },
      Band { over: 50_000, percent: 20 },
    ],
  }

  premium = rate(policy, pay(100_000, 0))
  expect premium.discounts.map(discount => discount.amount) == [2000, 900, 710]
  expect premium.total == 16_390
}

test "the statement shows each discount, and a saving is after them all" {
  policy = Policy {
    ..owners_policy(),
    estimated_premium: 12_000,
    credits: [Credit { name: "Safety", percent: 10 }, Credit { name: "Renewal", percent: 5 }],
    size_discount: [Band { over: 5000, percent: 5 }, Band { over: 10_000, percent: 10 }],
  }

  employee = ana([Wage { period: days(1, 365), regular: 80_000 }], classes: ["rope"])
  granite = uninsured("Granite", "rope", 10_000, days(152, 161))
  expect statement_of(policy, [employee], [granite]) == """
    Premium audit for 2026-01-01 to 2026-12-31

    Pay
      rope: Rope  90,000.00
      Total       90,000.00

    Premium
      rope: 90,000.00 at 18.5 per 100  16,650.00
      Safety                           -1,665.00
      Renewal                            -749.25
      Size discount                      -673.58
      Audited premium                  13,562.17
      Estimated premium, already paid  12,000.00
      Extra premium due                 1,562.17

    Missing documents
      Granite: a workers' compensation certificate, which could save 1,423.57
        2026-06-01 to 2026-06-10
      With all of these, the premium could fall to 12,138.60.

    """
}

test "the minimum comes after the discounts" {
  policy = Policy {
    ..plain_policy(),
    credits: [Credit { name: "Half", percent: 50 }],
    minimum: 150,
  }

  premium = rate(policy, pay(1000, 0))
  expect (premium.added_for_minimum, premium.total) == (50, 150)
  expect rate(policy, Map()).total == 150
}

test "a class's minimum applies only if it has pay" {
  var policy = Policy { ..plain_policy(), minimum: 100 }
  policy.classes["rope"].minimum = 900
  expect rate(policy, pay(0, 1000)).total == 100
  expect rate(policy, pay(0.01, 1000)).total == 900
}

test "a premium that's too large is refused" {
  var policy = plain_policy()
  policy.classes["rope"].rate = 200
  expect rate(policy, pay(Money.units(Int.max_value()), 0)) fails TooLarge {}
}

test "more pay never costs less" (
  credits: List<Credit>,
  percents: List<Percent>,
  cents: u16,
  more: u8,
) {
  var bands = List<Band>()
  for i, percent in percents { bands.push(Band { over: Money.units(7 * i), percent }) }
  policy = Policy { ..plain_policy(), credits, size_discount: bands }
  expect rate(policy, pay(Money.units(cents), 0)).total
    <= rate(policy, pay(Money.units(Int(cents) + more), 0)).total
}
