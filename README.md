# Insurance premium audit

A library that replaces a firm's estimated premium with an audited one, and a small command that
drives it. It sorts wages, bonuses and paid leave into risk classes, takes out overtime premiums,
severance and expenses with receipts, adds subcontractors' labor for their uninsured days, and applies
the insurer's discounts and minimums. It returns the extra premium or refund, a ledger of where each
cent went, and the missing documents that would lower the premium.

## The command

    stet build
    tmp/main example/policy.json example/records.json

That prints [example/statement.txt](example/statement.txt). Add `--ledger` to see where each payment
went, or `--json` for the whole audit as JSON. It exits with 1 for invalid input, 2 for a wrong
command line or a file that can't be read, and 3 if its output was lost.

## The library

Add it to a Stet project with `stet add DIR firm/premium_audit`, where DIR is this folder.
[premium_audit.stet](premium_audit.stet) lists its types. Its `run(policy, records)` is `audit.run`
in src/, and does no input or output. It returns an `Audit`, or fails with `InvalidRecords` or
`TooLarge`.

```stet
import json
import firm/premium_audit { Policy, Records }

pub fn outcome(policy_json: Str, records_json: Str) -> Text {
  policy = json.decode_strict<Policy>(policy_json)
  records = json.decode_strict<Records>(records_json)
  match premium_audit.run(policy, records).balance {
    :extra_premium(amount) => "pay {amount}"
    :refund(amount) => "get back {amount}"
    :settled => "all square"
  }
}
```

## The input

[example/](example) has both files. A `period` is `{"first": DATE, "last": DATE}`, and includes both
days. Fields marked ? may be left out, and unknown ones are refused.

| Record | Fields |
|-|-|
| Policy | `period`, `estimated_premium` (already paid), `classes` by code, `credits`?, `size_discount`?, `minimum`?, `excludes_overtime_premium`? (true by default), `minimum_labor_percent`? (0 to 100 with up to two decimals, 0 by default) |
| Class | `name`, `rate` per 100 of pay, `minimum`? for the policy if this class has any pay |
| Credit | `name`, `percent`. Each is taken off what the earlier ones left |
| Size discount band | `over`, `percent`. It discounts the premium between `over` and the next band |
| Records | `employees`?, `subcontractors`? |
| Employee | `name`, `classes` (every kind of work that they do), `wages`, `time_records`?, `other_pay`? |
| Wage | `period`, `regular`, `hours`? (all hours paid, without which time records support nothing), `overtime`? |
| Overtime | `pay` (all of it, not just the extra), `multiplier`? (from 1 to 5, where 1.5 is time and a half) |
| Time record | `date`, `class`, `hours` |
| Other pay | `kind` (`bonus`, `leave`, `severance` or `expenses`), `period`, `amount`, `receipts`? (for expenses alone: the amount that receipts show, 0 by default) |
| Subcontractor | `name`, `class`, `invoices`, `certificates`? |
| Invoice | `number`, `period`, `amount`, `materials`? (the part of the amount that was for materials, 0 by default) |
| Certificate | `coverage` (`workers_compensation`, `general_liability` or `other`), `period`, `canceled_from`? (the first day with no cover) |

**A period is the days worked, and not the pay date.** The audit takes it at its word. With a pay date
in its place, pay can fall on the wrong side of the policy's end or follow the wrong wages, and the
statement can promise a saving from time records that would be refused, as over 24 hours in a day.

The audit is refused if two of a subcontractor's workers' compensation certificates have the same
period and disagree about `canceled_from`, even by one of them leaving it out. So if cover was
reinstated, replace the canceled entry. Identical certificates are accepted. **A cancellation only
applies to its own period:** a certificate with any other dates still covers its own days, even if
it's the canceled one with a date mistyped.

If a pay period crosses either end of the policy, the dates of its time records say which hours are
charged. Pay for hours with no record is shared by calendar days.

The saving from missing time records supposes only that pay now charged moves to another class, and
never that it falls outside the policy. So an employee with one class is never asked for them. Real
records may show that more or fewer of the hours were inside the policy.

If a pay period has time records, but `hours` is left out or 0, the firm is asked for "the hours
paid" (`hours_paid` in JSON) and not for time records. Nobody can tell whether such records are
complete. The saving supposes that they are, and so that the hours paid were exactly those recorded.
Once the hours are given, any records that are still missing are asked for. An employee whose records
in all such periods show only their highest class is asked for time records instead, since those may
be a log of the risky work alone.

The hours paid for a pay period that crosses an end of the policy can raise the premium. So if those
for just an employee's periods wholly inside it would save something, and more than those for all of
their periods would, only the periods inside are listed. **No other choice of periods is tried,** so a
saving can go unlisted, as when one end of the policy would help and the other would do more harm.

"Could fall to" (`premium_with_all` in JSON) isn't always the premium with every document listed.
Documents that each save something can do worse together than the first does alone, and the figure is
then the premium with that one. If they'd cost even a cent more, the statement ends like this, and
only then does `missing` in JSON have `"first_alone": true`:

      With the first of these alone, the premium could fall to 1,295.00.
      Sending them all would cost more.

That can happen if the hours paid move wages into a class with a high minimum. It can also happen in
a pay period that crosses an end of the policy, where the hours paid can bring more wages inside, and
still save something by moving expenses to a lower class. With full receipts, only the harm is left.
The statement doesn't say which document does the harm, and a firm may pay less than the figure by
sending only the others.

### Other pay

| Kind | Its period | What happens to it |
|-|-|-|
| `bonus` | The time that it rewards | It follows the wages of each pay period that has one of its days inside the policy |
| `leave` | The days off, for holiday or sick pay | It follows all of the employee's wages |
| `severance` | Any | All of it is excluded |
| `expenses` | The time that they're for | What receipts show is excluded, and the rest is placed like a bonus |

**Leave the pay and the hours for leave out of the wages.** Otherwise that pay is counted twice, and
those hours count as work with no time record.

What's left of a payment is charged for its share of calendar days inside the policy, and split
between classes in proportion to the wages that it follows, overtime premiums included. With no
charged wages to follow, it all goes to the employee's highest class. Each payment has a line in the
ledger after that employee's wages, and in JSON only those lines have a `kind`. Expenses that lack
receipts are listed under the missing documents, as "receipts for their expenses" (`receipts`).

### Materials

An invoice's `materials` are excluded as "materials" (`materials` in JSON), and the rest is labor.
They can't be more than its `amount`. Nor can they bring its labor below the policy's
`minimum_labor_percent` of that amount, rounded up to a cent. So at 50, an invoice of 10,000.00 with
8,000.00 of materials has 5,000.00 of labor, and only 5,000.00 is excluded. Each invoice is taken by
itself.

The labor is then charged for its share of uninsured days inside the policy. If a certificate covers
half of that invoice's days, the charge is 2,500.00. The ledger shows the whole amount, with materials
as its last part.

[NOTES.md](NOTES.md) has the rules for where the brief is silent.

## What's proved

These hold of every `Audit` that `audit.run` returns. The proofs don't cover reading JSON or
printing, nor that valid input gets an answer. They take the records at their word, so a time record
that's listed twice counts twice, and a mistyped overtime multiplier from 1 to 5 is used as given.

- **The parts fit together.** The ledger has one line for each of an employee's wages and then each
  payment of their other pay, and last for each invoice, placed by the rules below. The totals by
  class and by reason are that ledger's, and the premium rates those totals. No pay is charged in a
  class that the policy has no rate for.
- **Every cent is accounted for.** Each ledger line's parts add up to its payment, and each part has
  one class or one reason for exclusion. The totals by class and by reason add up to all the pay in
  the records.
- **A split needs time records from inside the policy.** An employee's pay goes only to their own
  classes. Of a wage, a class below their highest rate gets no more than its hours recorded inside
  the policy earned, rounded up to a cent, and so nothing if it has none. Each hour paid earns an
  equal share of the wage, less any excluded overtime premium. Pay periods that overlap are refused,
  so no record supports two wages.
- **Time records do earn the lower rate.** If they're for no more than the hours paid, each class
  gets at least what its hours recorded inside the policy earned, rounded down to a cent.
- **Wages earned outside the policy are excluded, and the rest are charged,** once any excluded
  overtime premium is out.
  - A pay period that's wholly outside costs nothing, and one that's wholly inside is all charged.
  - If the records match the hours paid, the charge is less than a cent from what the hours inside
    earned.
  - If they're for fewer hours, it's less than three cents from that plus the calendar share of the
    unrecorded hours.
  - If there are none, or too many, or the hours paid aren't given, it's exactly the calendar share,
    rounded down, and all at the highest rate.
- **Severance and expenses.** All of severance is excluded. What's excluded as expenses is just what
  that payment's receipts show, up to its amount. Of what's left of any other pay, exactly the
  calendar share inside the policy is charged, rounded down, and the rest is excluded as outside it.
- **Other pay follows the wages.** Its charge is split between classes as the wages that it follows
  are, overtime premiums included, to within a cent. A class with none of those wages gets nothing.
  If there are no charged wages to follow, it all goes to the employee's highest rate. A bonus or
  expenses pick their wages by the dates on the ledger's lines, and those dates are only tested.
- **Listing other pay never changes where a wage or an invoice goes.**
- **Materials.** What's excluded as materials is what the invoice lists, or as much of that as leaves
  the minimum for labor. It's never more than is listed. With none listed, all of the invoice is
  labor, whatever the minimum.
- **Covered days aren't charged.** An invoice's labor is spread evenly over its calendar days. The
  charge is exactly the share for the days inside the policy with no valid certificate, rounded down
  to a cent, and it names just those days. So it can be less than the minimum for labor. The rest of
  the labor inside the policy is excluded as insured.
- **Listing a certificate again can't undo its cancellation.** From the day that workers'
  compensation is canceled, none of that subcontractor's certificates with the same period covers a
  day. It's only tested that certificates which agree are accepted.
- **Only the extra part of overtime is excluded,** and only if the policy says so. That's never more
  than four fifths of the overtime pay.
- **The premium follows the policy.** A class's premium is its pay at its rate. Each credit is its
  percentage of what the earlier ones left, and each size band's is of its own part of what they all
  left. Each is rounded to the nearest cent. The total is what's left or the minimum, whichever is
  more, and the minimum is the highest of the policy's and those of the classes that have pay.
- **The bill or refund** is the audited premium less the estimate.
- **The advice agrees with itself.** If any document is listed, "could fall to" is below the audited
  premium, by at least the largest saving listed. It's never below the policy's minimum. That doesn't
  prove that a firm would pay it, and [sending every document can cost more](#the-input). The savings
  themselves, and that no useful document is left out, are only tested.

## What's only tested

The generated firms have three classes, each with its own minimum and a rate that's often tied, and
up to three credits and three size bands. Each employee has up to three payments of other pay.
Invoices may have materials, and the policy a minimum for labor.

- Where odd cents go, and which of two classes with the same rate is the higher, against a plain
  day-by-day model on those firms.
- The missing documents, on those firms: each one's saving, the premium with all of them, and that
  one with no saving is needed by the others. The documents are supplied and the audit is run again.
  For time records in a pay period that crosses an end of the policy, the model stands in for that.
  The model also says which pay periods and expenses are listed, and when the hours paid are asked
  for just the periods inside the policy.
- That the statement says "With all of these" just if the documents listed would cost no more than
  its figure, and otherwise that the figure is the first one's. That's on those firms, with no search
  for luck in where an odd cent falls, and by trying every class on the small ones below.
- That giving the recorded hours as the hours paid lowers the premium by exactly the stated saving,
  and that no pay period is listed for both those and time records, on those firms.
- That no documents could do better than the stated savings and premium, by trying every class that
  the time records could show. The hours paid are taken as given if they lower the premium by
  themselves, left out if they raise it, and otherwise tried both ways. That's on firms of up to five
  payees, where nothing is rounded.
- That valid input is accepted, and that a day of over 24 recorded hours isn't, nor a name or an
  invoice that's repeated in another case, with other spacing, or with the invisible and lookalike
  characters that NOTES.md lists.
- The payee, kind and dates on a ledger line, the order of its parts, and the words that say why pay
  is in its class. For wages and other pay, that's on the generated firms, as is the order of an
  invoice's parts.
- That the minimum for labor changes nothing in the audit of a firm with no materials, on those firms.
- That giving an overtime rate never shifts other pay, on those firms.
- Reading the JSON, the printed output, the exit codes, and calling it from another project.
- Size: 2,000 employees with a million time records, and 104,000 invoices, take about 3 seconds.
  With 168,000 payments of other pay as well, it's under three times as long. Time grows with one
  payee's pay periods times their time records or their other pay, or their invoices times their
  certificates: 8,000 invoices and 8,000 certificates from one subcontractor take about 17 seconds.
  It also grows with the number of classes that each employee has.

Ranges, and that the amounts fit when they're added up, are checked at run time.
