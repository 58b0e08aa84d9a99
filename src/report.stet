// Writes an audit for a person to read.
import printf
import unicode
import ./audit { Audit, Balance }
import ./ledger { Line, Placement, Reason }
import ./missing { Missing }
import ./money { Amount, Money }
import ./period { Period }
import ./policy { Policy }
import ./totals { Totals }

type Rows = List<List<Text>>

pub fn statement(policy: Policy, audit: Audit) -> Text {
  var sections: List<Text> = [
    "Premium audit for {policy.period}\n",
    pay_table(policy, audit.totals),
    premium_table(policy, audit),
  ]
  if not audit.missing.documents.is_empty() { sections.push(missing_list(audit.missing)) }
  sections.join("\n")
}

fn pay_table(policy: Policy, totals: Totals) -> Text {
  var rows: Rows = [["Pay"]]
  for code, class in policy.classes {
    if totals.by_class.get(code) is some(pay) { rows.push(["  {code}: {class.name}", figure(pay)]) }
  }

  for reason in Reason.all {
    if totals.excluded.get(reason) is some(pay) {
      rows.push(["  Excluded: {reason.description}", figure(pay)])
    }
  }

  rows.push(["  Total", figure(totals.pay)])
  unicode.format_table(rows, [:left, :right])
}

fn premium_table(policy: Policy, audit: Audit) -> Text {
  premium = audit.premium
  var rows: Rows = [["Premium"]]
  for row in premium.classes {
    if row.pay == 0 { continue }
    rate = policy.class(row.class).rate.text().without_trailing_zeros()
    rows.push(["  {row.class}: {figure(row.pay)} at {rate} per 100", figure(row.premium)])
  }

  for discount in premium.discounts {
    if discount.amount > 0 {
      rows.push(["  {discount.name}", "-{figure(discount.amount)}"])
    }
  }

  if premium.added_for_minimum > 0 {
    rows.push([
      "  To reach the minimum of {figure(premium.minimum)}",
      figure(premium.added_for_minimum),
    ])
  }

  rows.push(["  Audited premium", figure(premium.total)])
  rows.push(["  Estimated premium, already paid", figure(policy.estimated_premium)])
  rows.push(balance_row(audit.balance))
  unicode.format_table(rows, [:left, :right])
}

fn balance_row(balance: Balance) -> List<Text> {
  match balance {
    :extra_premium(amount) => ["  Extra premium due", figure(amount)]
    :refund(amount) => ["  Refund", figure(amount)]
    :settled => ["  Nothing is due or refunded"]
  }
}

fn missing_list(missing: Missing) -> Text {
  var text = "Missing documents\n"
  for request in missing.documents {
    saving = if request.saving > 0 {
      "could save {figure(request.saving)}"
    } else {
      "helps only along with others"
    }

    text.add(
      "  {printf.replace_control_chars(request.payee)}: {request.document.description}, which {saving}\n"
    )
    for period in request.periods { text.add("    {period}\n") }
  }

  promise = "the premium could fall to {figure(missing.premium_with_all)}"
  if missing.first_alone {
    text + "  With the first of these alone, {promise}.\n  Sending them all would cost more.\n"
  } else {
    text + "  With all of these, {promise}.\n"
  }
}

// Shows where each cent of each payment went.
pub fn ledger_table(lines: [Line]) -> Text {
  var rows: Rows = [["Ledger"]]
  for line in lines {
    rows.push(["  {line.payee}, {payment_name(line)}, {line.period}", figure(line.pay)])
    for part in line.parts {
      rows.push(["", figure(part.amount), explanation(part.placement)])
    }
  }

  unicode.format_table(rows, [:left, :right])
}

fn payment_name(line: Line) -> Text {
  if line.invoice is some(number) { return "invoice {number}" }
  line.kind?.name else "wages"
}

fn explanation(placement: Placement) -> Text {
  match placement {
    :charged(charge) if charge.basis is :uninsured_days =>
      "{charge.class}: {charge.basis.description} for {period_list(charge.days)}"
    :charged(charge) => "{charge.class}: {charge.basis.description}"
    :excluded(reason) => "excluded: {reason.description}"
  }
}

fn period_list(periods: [Period]) -> Text { periods.map(period => "{period}").join(", ") }

fn figure(amount: Amount) -> Text { Money(amount).text().with_commas() }
