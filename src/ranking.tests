import ./employee { Employee }
import ./outcomes { statement_of }
import ./policy { RiskClass }
import ./samples { ana, owners_policy, plain_policy, week }

test "classes with the same rate are ranked the same way in any order" {
  var policy = plain_policy()
  policy.classes["ground"].rate = 20
  employee = Employee {
    ..ana([]),
    classes: each(Set.of(["rope", "ground"]), Set.of(["ground", "rope"])),
  }

  expect employee.ranked_classes(policy).classes == ["ground", "rope"]
}

test "of two classes with the same rate, the higher has the higher minimum, or else the later code" {
  classes = Map<Text, RiskClass>.of_pairs([
    ("yard", RiskClass { name: "Yard", rate: 5 }),
    ("shop", RiskClass { name: "Shop", rate: 5 }),
    ("dock", RiskClass { name: "Dock", rate: 5, minimum: 60 }),
  ])

  employees = [
    ana([week(152, 1000, hours: 40)], classes: ["dock", "yard"]),
    Employee { ..ana([week(152, 3000, hours: 40)], classes: ["yard", "shop"]), name: "Ben" },
  ]

  expect statement_of(Policy { ..owners_policy(), classes }, employees) == """
    Premium audit for 2026-01-01 to 2026-12-31

    Pay
      yard: Yard  3,000.00
      dock: Dock  1,000.00
      Total       4,000.00

    Premium
      yard: 3,000.00 at 5 per 100      150.00
      dock: 1,000.00 at 5 per 100       50.00
      Audited premium                  200.00
      Estimated premium, already paid  500.00
      Refund                           300.00

    """
}
