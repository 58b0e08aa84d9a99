// The mistakes for which records are refused. Repeated names are in names.tests.
import ./outcomes { complaint, statement_or_refusal }
import ./samples { ana, certificate, date, dates, days, rigger, week, worked }
import ./wage { Wage }

test "sound records pass" {
  full_day = [worked(1, "rope", 12), worked(1, "office", 12), worked(2, "rope", 24)]
  expect complaint([], []) is none
  expect complaint([ana([week(8), week(1)], full_day)], [rigger("Riggers", ["1", "2"])]) is none
}

test "an employee may also subcontract, and two subcontractors may use one invoice number" {
  expect complaint([ana([])], [rigger("Riggers", ["1"]), rigger("Ana", ["1"])]) is none
}

test "every class is the policy's" {
  expect complaint([ana([], classes: ["rope", "dive"])], []) == "Ana: the policy has no class dive"
  expect complaint([], [Subcontractor { ..rigger("Riggers"), class: "dive" }])
    == "Riggers: the policy has no class dive"
}

test "time records are in the employee's classes, and fit in a day" {
  expect complaint([ana([], [worked(3, "ground", 1)])], [])
    == "Ana: the time record for 2026-01-03 is in ground, which isn't one of their classes"
  expect complaint(
    [ana([], [worked(3, "rope", 12), worked(4, "rope", 1), worked(3, "office", 12.01)])],
    [],
  ) == "Ana: more than 24 hours are recorded on 2026-01-03"
}

test "pay periods don't share a day" {
  wages = [days(7, 9), days(20, 21), days(1, 7)].map(period => Wage { period, regular: 100 })
  expect complaint([ana(wages)], [])
    == "Ana: the wages for 2026-01-01 to 2026-01-07 and for 2026-01-07 to 2026-01-09 overlap"
}

fn canceled_in_march() -> Certificate {
  Certificate { ..certificate(days(1, 365)), canceled_from: date("2026-03-01") }
}

test "a canceled certificate that's also listed as it was issued is refused" {
  granite = rigger("Granite", ["1"], [certificate(days(1, 365)), canceled_in_march()])
  expect statement_or_refusal([], [granite])
    == "Granite: the certificates for 2026-01-01 to 2026-12-31 disagree about a cancellation"
}

test "a certificate may be repeated, and one with other dates covers its own days" {
  granite = rigger(
    "Granite",
    ["1"],
    [
      canceled_in_march(),
      canceled_in_march(),
      Certificate { coverage: :general_liability, period: days(1, 365) },
      certificate(dates("2026-06-07", "2026-12-31")),
    ],
  )

  expect statement_or_refusal([], [granite]) == """
    Premium audit for 2026-01-01 to 2026-12-31

    Pay
      rope: Rope                                             6,000.00
      Excluded: covered by the subcontractor's certificate   4,000.00
      Total                                                 10,000.00

    Premium
      rope: 6,000.00 at 18.5 per 100   1,110.00
      Audited premium                  1,110.00
      Estimated premium, already paid    500.00
      Extra premium due                  610.00

    Missing documents
      Granite: a workers' compensation certificate, which could save 1,110.00
        2026-06-01 to 2026-06-06
      With all of these, the premium could fall to 0.00.

    """
}
