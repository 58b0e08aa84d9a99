// Replaces a firm's estimated insurance premium with an audited one. This is what other projects
// import, and the code is in src/.
pub module

import ./src/audit
import ./src/employee
import ./src/ledger
import ./src/missing
import ./src/money
import ./src/other_pay
import ./src/period
import ./src/policy
import ./src/premium
import ./src/prospect
import ./src/records
import ./src/subcontractor
import ./src/timesheet
import ./src/totals
import ./src/wage

// Audits the records under the policy. It does no input or output.
pub fn run(terms: Policy, given: Records) -> Audit fails InvalidRecords | TooLarge {
  audit.run(terms, given)
}

pub type Money = money.Money
pub type Amount = money.Amount
pub type Percent = money.Percent
pub type Period = period.Period

// The insurer's terms.
pub type Policy = policy.Policy
pub type Code = policy.Code
pub type RiskClass = policy.RiskClass
pub type Rate = policy.Rate
pub type Credit = policy.Credit
pub type Band = policy.Band
pub type Bands = policy.Bands

// What the firm supplies.
pub type Records = records.Records
pub type Employee = employee.Employee
pub type Classes = employee.Classes
pub type TimeRecord = timesheet.TimeRecord
pub type Wage = wage.Wage
pub type Hours = wage.Hours
pub type Overtime = wage.Overtime
pub type Multiplier = wage.Multiplier
pub type OtherPay = other_pay.OtherPay
pub type Kind = ledger.Kind
pub type Subcontractor = subcontractor.Subcontractor
pub type Invoice = subcontractor.Invoice
pub type Certificate = subcontractor.Certificate
pub type Coverage = subcontractor.Coverage

// What an audit returns.
pub type Audit = audit.Audit
pub type Balance = audit.Balance
pub type Premium = premium.Premium
pub type ClassPremium = premium.ClassPremium
pub type Discount = premium.Discount
pub type Payroll = premium.Payroll
pub type Missing = missing.Missing
pub type Request = missing.Request
pub type Document = prospect.Document
pub type Totals = totals.Totals
pub type Line = ledger.Line
pub type Part = ledger.Part
pub type Placement = ledger.Placement
pub type Charge = ledger.Charge
pub type Basis = ledger.Basis
pub type Reason = ledger.Reason

// Why it can fail.
pub type InvalidRecords = records.InvalidRecords
pub type Mistake = records.Mistake
pub type TooLarge = money.TooLarge
