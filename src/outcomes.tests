// Ways to run an audit and read its result, which the tests share. samples.tests has the inputs.
import ./audit { Audit }
import ./employee { Employee }
import ./policy { Policy }
import ./records { Records }
import ./report
import ./subcontractor { Subcontractor }

pub fn audit_of(
  policy: Policy,
  employees: [Employee],
  subcontractors: [Subcontractor] = [],
) -> Audit {
  audit.run(policy, Records { employees, subcontractors })
}

// What the command prints.
pub fn statement_of(
  policy: Policy,
  employees: [Employee],
  subcontractors: [Subcontractor] = [],
) -> Text {
  report.statement(policy, audit_of(policy, employees, subcontractors))
}

// What it prints with --ledger.
pub fn with_ledger(
  policy: Policy,
  employees: [Employee],
  subcontractors: [Subcontractor] = [],
) -> Text {
  result = audit_of(policy, employees, subcontractors)
  report.statement(policy, result) + "\n" + report.ledger_table(result.ledger)
}
