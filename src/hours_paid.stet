// Says when an employee is asked for the hours paid.
//
// They're missing for a pay period that has pay and time records, but no hours to hold those
// against. Unlike other documents, they leave nothing to hope for, since they're taken to be the
// hours recorded. That can raise the premium, by bringing pay inside the policy or into a class
// with a high minimum. So they're asked for, but with these exceptions:
//
// 1. If the records of all such periods are in the highest class, they may be a log of the risky
//    work alone. Then it's time records that are missing.
// 2. The harm from a pay period that crosses an end of the policy can hide what the others would
//    save. So if the periods wholly inside would save something, and more than all of them would,
//    only those are asked for.
// 3. If they'd raise the premium by themselves, they aren't asked for at all.
// 4. If they'd save nothing by themselves, a minimum may be hiding harm that they'd do once the
//    other documents are in. Then they're only asked for if the employee's pay is no worse with
//    them.
import ./baseline { Baseline }
import ./missing { Request }
import ./money { Amount, TooLarge }
import ./prospect { Document, EmployeeProspect, Payslip }

// Which of the pay periods that lack the hours paid are asked for them.
type Scope = all_periods | periods_inside | no_periods

// Marks each pay period that lacks the hours paid as asked for or left out, by exceptions 1 to 3.
pub fn choose_periods(edit employee: EmployeeProspect, baseline: Baseline) fails TooLarge {
  if not employee.payslips.any(payslip => lacks_hours(payslip) and payslip.has_lower_work) {
    return
  }

  ask(edit employee, :all_periods)
  with_all = premium_with_hours(employee, baseline)
  if employee.payslips.any(payslip => lacks_hours(payslip) and payslip.timesheet.crosses_an_end()) {
    ask(edit employee, :periods_inside)
    to_beat = min(with_all else baseline.premium, baseline.premium)
    if premium_with_hours(employee, baseline) is some(with_inside) and with_inside < to_beat {
      return
    }
  }

  is_harmless = with_all is some(premium) and premium <= baseline.premium
  ask(edit employee, if is_harmless { :all_periods } else { :no_periods })
}

fn lacks_hours(payslip: Payslip) -> Bool {
  payslip.wage.has_pay() and (payslip.wage.hours else 0) == 0 and payslip.timesheet.recorded() > 0
}

fn ask(edit employee: EmployeeProspect, scope: Scope) {
  for edit payslip in employee.payslips {
    if not lacks_hours(payslip) { continue }
    payslip.hours_paid = match scope {
      :all_periods => :asked_for
      :periods_inside => if payslip.timesheet.crosses_an_end() { :left_out } else { :asked_for }
      :no_periods => :left_out
    }
  }
}

// The premium with the hours that are asked for, or none if it would be too large to add up.
fn premium_with_hours(employee: EmployeeProspect, baseline: Baseline) -> Amount? fails TooLarge {
  payroll = employee.payroll_with([:hours_paid])
  baseline.premium_with(employee.payroll, payroll) catch TooLarge(_) { return none }
}

// Returns the sets of a payee's documents for hope.stet to choose between, by exception 4. The
// first has them all, and wins a tie.
pub fn choices(requests: [Request]) -> List<List<Document>> {
  all = requests.map(request => request.document)
  are_in_doubt = requests.any(request => request.document is :hours_paid and request.saving == 0)
  if are_in_doubt { [all, all.filter(document => document is not :hours_paid)] } else { [all] }
}
