// Ways to run an audit and read its result, which the tests share. samples.tests has the inputs.
import ./audit { Audit }
import ./employee { Employee }
import ./policy { Policy }
import ./records { Records }
import ./report
import ./samples { day, owners_policy, plain_policy }
import ./subcontractor { Subcontractor }

pub fn audit_of(
  policy: Policy,
  employees: [Employee],
  subcontractors: [Subcontractor] = [],
) -> Audit {
  audit.run(policy, Records { employees, subcontractors })
}

// What the command prints.
pub fn statement_of(
  policy: Policy,
  employees: [Employee],
  subcontractors: [Subcontractor] = [],
) -> Text {
  report.statement(policy, audit_of(policy, employees, subcontractors))
}

// What it prints with --ledger.
pub fn with_ledger(
  policy: Policy,
  employees: [Employee],
  subcontractors: [Subcontractor] = [],
) -> Text {
  result = audit_of(policy, employees, subcontractors)
  report.statement(policy, result) + "\n" + report.ledger_table(result.ledger)
}

// Says what's asked for, with the numbers of its days and its saving, and then the final figure.
pub fn advice(policy: Policy, employees: [Employee], subcontractors: [Subcontractor] = []) -> Text {
  missing = audit_of(policy, employees, subcontractors).missing
  zero = day(0).day_number()
  requests = missing.documents.map(each => {
    periods = each.periods.map(period => "{period.start() - zero}..{period.end() - 1 - zero}")
    "{each.payee} {each.document.name} {periods.join(" ")} {each.saving}, "
  })

  requests.join("") + "leaves {missing.premium_with_all}"
}

// Says where the pay went, what the premium is, and what each missing document could save.
pub fn summary(policy: Policy, employee: Employee) -> Text {
  result = audit_of(policy, [employee])
  var facts = result.totals.by_class.map((class, pay) => "{class} {pay}")
  facts.extend(result.totals.excluded.map((reason, pay) => "{reason.name} {pay}"))
  facts.push("premium {result.premium.total}")
  facts.extend(result.missing.documents.map(each => "{each.document.name} saves {each.saving}"))
  facts.join(", ")
}

// Why the records are refused under the plain policy, or none if they pass.
pub fn complaint(employees: [Employee], subcontractors: [Subcontractor]) -> Text? {
  Records { employees, subcontractors }.check(plain_policy()) catch e { return "{e}" }
  none
}

// The statement under the owner's policy, or why there is none.
pub fn statement_or_refusal(employees: [Employee], subcontractors: [Subcontractor] = []) -> Text {
  statement_of(owners_policy(), employees, subcontractors) catch e { "{e}" }
}
