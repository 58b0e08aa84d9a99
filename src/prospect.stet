// The documents that one payee lacks, and where their pay would go if those turned up.
import ./employee { Employee }
import ./ledger { Basis, Line }
import ./period { Period }
import ./policy { Code, Policy }
import ./premium { Payroll }
import ./wage { Multiplier, Overtime, Wage }

pub table Document | description: Str {
  time_records     | "time records that match the hours paid"
  overtime_rates   | "the rate of their overtime pay"
  certificate      | "a workers' compensation certificate"
}

// The document that could move pay that was charged for this reason.
table remedy(basis: Basis) -> Document? {
  :only_class or :time_records              => none
  :unrecorded_hours or :conflicting_records => :time_records
  :uninsured_days                           => :certificate
}

// What overtime with no stated rate is expected to turn out to be.
const time_and_a_half: Multiplier = 1.5

pub type Prospect {
  pub readonly payee: Text,
  lines: [Line],
  // The lines as they'd be with a rate for all overtime, or none if that would change nothing.
  with_overtime_rates: List<Line>? = none,
}

// `lines` are the employee's lines in the ledger.
pub fn of_employee(employee: Employee, lines: [Line], policy: Policy) -> Prospect {
  if not employee.wages.any(wage => wage.overtime.any(overtime => overtime.multiplier is none)) {
    return Prospect { payee: employee.name, lines }
  }

  var rated = List<Line>()
  for wage in employee.wages {
    rated.push(employee.place(with_overtime_rates(wage), policy))
  }

  Prospect { payee: employee.name, lines, with_overtime_rates: rated }
}

pub fn of_subcontractor(name: Str, lines: [Line]) -> Prospect { Prospect { payee: name, lines } }

fn with_overtime_rates(wage: Wage) -> Wage {
  overtime =
    wage.overtime.map(each => Overtime { ..each, multiplier: each.multiplier else time_and_a_half })
  Wage { ..wage, overtime }
}

// Returns the days that the document is missing for. It's empty if there are none.
pub fn Prospect.periods_without(self, document: Document) -> List<Period> {
  var periods = List<Period>()
  for i, line in @lines {
    if document is :overtime_rates and @with_overtime_rates is some(rated) {
      if rated[i].parts != line.parts and line.parts.any(part => part.placement is :charged(_)) {
        periods.push(line.period)
      }
    }

    for part in line.parts {
      if part.placement is :charged(charge) and remedy(charge.basis) == document {
        // Time records are held against a whole pay period, even one that crosses the policy's end.
        if document is :time_records {
          periods.push(line.period)
        } else {
          periods.extend(charge.days)
        }
      }
    }
  }

  period.merged(periods)
}

// Returns the payee's pay in each class once these documents are supplied. Time records are taken
// to show that all the hours in question were worked in `hoped_class`.
pub fn Prospect.payroll(self, supplied: [Document], hoped_class: Str) -> Payroll {
  lines = if supplied.has(:overtime_rates) and @with_overtime_rates is some(rated) {
    rated[..]
  } else {
    @lines
  }

  var payroll = Payroll()
  for line in lines {
    for part in line.parts {
      :charged(charge) = part.placement else continue
      match remedy(charge.basis) {
        some(:certificate) if supplied.has(:certificate) => {}
        some(:time_records) if supplied.has(:time_records) =>
          payroll.get_or_insert(hoped_class, 0) += part.amount
        else => payroll.get_or_insert(charge.class, 0) += part.amount
      }
    }
  }

  payroll
}
