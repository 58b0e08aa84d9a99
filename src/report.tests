import ./other_pay { OtherPay }
import ./outcomes { audit_of }
import ./policy { Band, Credit }
import ./samples { ana, certificate, days, expenses, plain_policy, week, with_other_pay, worked }
import ./subcontractor { Invoice, Subcontractor }
import ./wage { Hours, Overtime, Wage }

// It has days that are uninsured, insured and outside the policy.
fn partly_insured(name: Str) -> Subcontractor {
  Subcontractor {
    name,
    class: "rope",
    invoices: [Invoice { number: "7", period: days(-1, 8), amount: 1000 }],
    certificates: [certificate(days(3, 6))],
  }
}

test "a statement leaves out what's 0, and says which documents only help together" {
  var policy = Policy {
    ..plain_policy(),
    credits: [
      Credit { name: "Safety", percent: 10 },
      Credit { name: "Lapsed", percent: 0 },
      Credit { name: "Renewal", percent: 5 },
    ],
    size_discount: [Band { over: 100, percent: 50 }],
  }

  policy.classes["rope"].minimum = 900
  result = audit_of(policy, [], [partly_insured("A"), partly_insured("B")])
  expect statement(policy, result) == """
    Premium audit for 2026-01-01 to 2026-12-31

    Pay
      rope: Rope work                                         800.00
      Excluded: earned outside the policy period              400.00
      Excluded: covered by the subcontractor's certificate    800.00
      Total                                                 2,000.00

    Premium
      rope: 800.00 at 20 per 100         160.00
      Safety                             -16.00
      Renewal                             -7.20
      Size discount                      -18.40
      To reach the minimum of 900.00     781.60
      Audited premium                    900.00
      Estimated premium, already paid  1,000.00
      Refund                             100.00

    Missing documents
      A: a workers' compensation certificate, which helps only along with others
        2026-01-01 to 2026-01-02
        2026-01-07 to 2026-01-08
      B: a workers' compensation certificate, which helps only along with others
        2026-01-01 to 2026-01-02
        2026-01-07 to 2026-01-08
      With all of these, the premium could fall to 0.00.

    """
}

test "the printed ledger has every part of every payment, under its payee and dates" {
  overtime = [Overtime { pay: 300, multiplier: 1.5 }]
  wages = [Wage { ..week(1, 800, hours: 40), overtime }, week(8, 100, hours: 4)]
  employee = ana(wages, [worked(2, "office", 10), worked(9, "office", 8)])
  result = audit_of(plain_policy(), [employee], [partly_insured("A")])
  expect ledger_table(result.ledger) == """
    Ledger
      Ana, wages, 2026-01-01 to 2026-01-07    1,100.00
                                                250.00  office: as the time records show
                                                750.00  rope: highest rate, for hours with no time record
                                                100.00  excluded: overtime premium
      Ana, wages, 2026-01-08 to 2026-01-14      100.00
                                                100.00  rope: highest rate, since more hours were recorded than paid
      A, invoice 7, 2025-12-30 to 2026-01-08  1,000.00
                                                400.00  rope: no valid certificate for 2026-01-01 to 2026-01-02, 2026-01-07 to 2026-01-08
                                                400.00  excluded: covered by the subcontractor's certificate
                                                200.00  excluded: earned outside the policy period

    """
}

test "the ledger doesn't say that there's no time record when it's the hours paid that are lacking" {
  (hours, why) = each(
    (none, "since the hours paid aren't given"),
    (some(Hours(0)), "since more hours were recorded than paid"),
  )

  employee = ana([week(1, 200, hours)], [worked(2, "office", 8)])
  result = audit_of(plain_policy(), [employee])
  expect ledger_table(result.ledger).ends_with("200.00  rope: highest rate, {why}\n")
}

test "severance and then expenses are listed after the other exclusions" {
  severance = OtherPay { kind: :severance, period: days(1, 7), amount: 900 }
  employee = with_other_pay(ana([], classes: ["rope"]), [expenses(1, 7, 50, 50), severance])
  result = audit_of(plain_policy(), [employee], [partly_insured("A")])
  expect pay_table(plain_policy(), result.totals) == """
    Pay
      rope: Rope work                                         400.00
      Excluded: earned outside the policy period              200.00
      Excluded: covered by the subcontractor's certificate    400.00
      Excluded: severance pay                                 900.00
      Excluded: expenses with receipts                         50.00
      Total                                                 1,950.00

    """
}
