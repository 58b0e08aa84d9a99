// Where each cent of a payment went.
import json { Json }
import ./money { Amount, Money }
import ./period { Period }
import ./policy { Code }
import ./ranking { Ranking }

// What a payment to an employee is, if it isn't wages.
pub type Kind = bonus | leave | severance | expenses

// Why pay is in the class that it's in.
pub table Basis       | description: Str {
  only_class          | "the employee's only class"
  time_records        | "as the time records show"
  unrecorded_hours    | "highest rate, for hours with no time record"
  conflicting_records | "highest rate, since more hours were recorded than paid"
  unstated_hours      | "highest rate, since the hours paid aren't given"
  uninsured_days      | "no valid certificate"
  as_wages            | "in proportion to their wages"
  no_wages            | "highest rate, with no wages to follow"
}

// Why pay is in no class.
pub table Reason   | description: Str {
  outside_policy   | "earned outside the policy period"
  overtime_premium | "overtime premium"
  insured          | "covered by the subcontractor's certificate"
  severance        | "severance pay"
  expenses         | "expenses with receipts"
  materials        | "materials"
}

// This makes the totals by reason a JSON object, rather than a list of pairs.
pub Reason is Shown, FromText {
  fn text(self) -> Text { @name }
  fn read(text: Str) -> Reason? { Reason.from_name(text) }
}

pub data Charge { class: Code, basis: Basis, days: List<Period> }
pub type Placement = charged(Charge) | excluded(Reason)
pub data Part { amount: Amount, placement: Placement }

// One pay period's wages, one payment of other pay, or one invoice.
pub type Line {
  pub readonly payee: Text,
  pub readonly invoice: Text?,
  pub readonly kind: Kind?,
  pub readonly period: Period,
  pub readonly pay: Amount,
  pub readonly parts: List<Part>,
}
  // Every cent is in one part.
  claim cents(@parts) == @pay.units

pub Line is Json

pub spec fn cents(parts: [Part]) -> Int { parts.sum(part => part.amount.units) }

pub spec fn cents_charged(parts: [Part]) -> Int {
  parts.sum(part => if part.placement is :charged(_) { part.amount.units } else { 0 })
}

pub spec fn cents_in_class(parts: [Part], class: Str) -> Int {
  parts.sum(part => {
    if part.placement is :charged(charge) and charge.class == class { part.amount.units } else { 0 }
  })
}

pub spec fn class_total(lines: [Line], class: Str) -> Int {
  lines.sum(line => cents_in_class(line.parts, class))
}

pub spec fn cents_excluded(parts: [Part], reason: Reason) -> Int {
  parts.sum(part => if part.placement == :excluded(reason) { part.amount.units } else { 0 })
}

// Parts with no money in them are left out, so that a line never gives a reason that doesn't apply.
internal fn Line.new(
  payee: Str,
  take invoice: Text?,
  kind: Kind?,
  period: Period,
  pay: Amount,
  take parts: List<Part>,
) -> Line {
  proved require cents(parts) == pay.units
  claim result.pay == pay
  claim cents_charged(result.parts) == cents_charged(old parts)
  claim every class: Text {
    cents_in_class(result.parts, class) == cents_in_class(old parts, class)
  }

  claim every reason: Reason {
    cents_excluded(result.parts, reason) == cents_excluded(old parts, reason)
  }

  parts.retain(part => part.amount > 0)
  parts.shrink_to_fit()  // A ledger keeps every line, and most have just one part left.
  Line { payee, invoice, kind, period, pay, parts }
}

pub fn charged(amount: Amount, class: Str, basis: Basis, days: [Period]) -> Part {
  Part { amount, placement: :charged(Charge { class, basis, days }) }
}

// Charges each of the classes the share that's in its place.
pub fn charged_to_each(ranked: Ranking, shares: [Money], basis: Basis, days: Period) -> List<Part> {
  proved require shares.size == ranked.classes.size, every share in shares { share >= 0 }

  claim cents(result) == shares.sum(share => share.units) and cents_charged(result) == cents(result)
  claim every reason: Reason { cents_excluded(result, reason) == 0 }
  claim every i, class in ranked.classes { cents_in_class(result, class) == shares[i].units }
  claim every class: Text {
    ranked.classes.has(class) or cents_in_class(result, class) == 0
  }

  var parts = List<Part>()
  for i, class in ranked.classes { parts.push(charged(shares[i], class, basis, [days])) }

  parts
}

pub fn excluded(amount: Amount, reason: Reason) -> Part {
  Part { amount, placement: :excluded(reason) }
}

pub fn total(parts: [Part]) -> Amount { Amount.units(parts.sum(part => part.amount.units)) }
