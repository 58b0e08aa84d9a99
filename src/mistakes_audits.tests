// Whole audits of records that have a mistake or come near to one, as the owner wrote them out.
import ./employee { Employee }
import ./outcomes { statement_of }
import ./samples { certificate, date, dates, days, owners_policy, rigger }
import ./subcontractor { Certificate, Subcontractor }
import ./wage { Multiplier, Overtime, Wage }

// The statement, or why there is none.
fn outcome(employees: [Employee], subcontractors: [Subcontractor] = []) -> Text {
  statement_of(owners_policy(), employees, subcontractors) catch e { "{e}" }
}

fn canceled_in_march() -> Certificate {
  Certificate { ..certificate(days(1, 365)), canceled_from: date("2026-03-01") }
}

test "a canceled certificate that's also listed as it was issued is refused" {
  granite = rigger("Granite", ["1"], [certificate(days(1, 365)), canceled_in_march()])
  expect outcome([], [granite])
    == "Granite: the certificates for 2026-01-01 to 2026-12-31 disagree about a cancellation"
}

test "a certificate may be repeated, and one with other dates covers its own days" {
  granite = rigger(
    "Granite",
    ["1"],
    [
      canceled_in_march(),
      canceled_in_march(),
      Certificate { coverage: :general_liability, period: days(1, 365) },
      certificate(dates("2026-06-07", "2026-12-31")),
    ],
  )

  expect outcome([], [granite]) == """
    Premium audit for 2026-01-01 to 2026-12-31

    Pay
      rope: Rope                                             6,000.00
      Excluded: covered by the subcontractor's certificate   4,000.00
      Total                                                 10,000.00

    Premium
      rope: 6,000.00 at 18.5 per 100   1,110.00
      Audited premium                  1,110.00
      Estimated premium, already paid    500.00
      Extra premium due                  610.00

    Missing documents
      Granite: a workers' compensation certificate, which could save 1,110.00
        2026-06-01 to 2026-06-06
      With all of these, the premium could fall to 0.00.

    """
}

// All of their pay is 1,500.00 of overtime.
fn on_overtime(name: Str, multiplier: Multiplier) -> Employee {
  overtime = [Overtime { pay: 1500, multiplier }]
  wage = Wage { period: dates("2026-06-01", "2026-06-07"), regular: 0, overtime }
  Employee { name, classes: Set.of(["rope"]), wages: [wage] }
}

test "a multiplier of 5 is accepted, and an accent tells two names apart" {
  expect outcome([on_overtime("Jose", 5), on_overtime("José", 1.5)]) == """
    Premium audit for 2026-01-01 to 2026-12-31

    Pay
      rope: Rope                  1,300.00
      Excluded: overtime premium  1,700.00
      Total                       3,000.00

    Premium
      rope: 1,300.00 at 18.5 per 100   240.50
      Audited premium                  240.50
      Estimated premium, already paid  500.00
      Refund                           259.50

    """
}

test "a Turkish name that's repeated in capitals is refused" {
  subcontractors = [rigger("Yılmaz Rigging", ["1"]), rigger("YILMAZ RIGGING", ["1"])]
  expect outcome([], subcontractors) == "YILMAZ RIGGING: is listed twice"
}

test "an invoice that's repeated with lookalike and invisible characters is refused" {
  again = "O\u{2019}Neil \u{200b} G\u{2011}17"
  expect outcome([], [rigger("Granite", ["O'Neil G-17", again])])
    == "Granite: invoice {again} is listed twice"
}
