# Insurance premium audit

A firm pays for its insurance in advance, on an estimate of its payroll, and risky work is rated far
above office work. At year's end, this library works out the real premium from the firm's wages, time
records, and subcontractors' invoices and certificates. A small command drives it.

The audit sorts pay into risk classes, leaves out what the policy doesn't charge for, adds
subcontractors' labor for their uninsured days, and applies the insurer's discounts and minimums. It
returns the extra premium or refund, a ledger of where each cent went, and the missing documents that
would lower the premium.

## Running an audit

An audit takes two JSON files. Save the insurer's terms as `policy.json`:

```json
{
  "period": {"first": "2026-01-01", "last": "2026-12-31"},
  "estimated_premium": 500,
  "classes": {
    "rope": {"name": "Rope work", "rate": 18.5},
    "office": {"name": "Office work", "rate": 0.35}
  }
}
```

Save the firm's records as `records.json`. Ana worked one day on ropes and one in the office, and a
subcontractor's insurance ran out four days before their job ended.

```json
{
  "employees": [{
    "name": "Ana",
    "classes": ["rope", "office"],
    "wages": [
      {"period": {"first": "2026-06-01", "last": "2026-06-02"}, "hours": 16, "regular": 800}
    ],
    "time_records": [
      {"date": "2026-06-01", "class": "rope", "hours": 8},
      {"date": "2026-06-02", "class": "office", "hours": 8}
    ]
  }],
  "subcontractors": [{
    "name": "Granite Rigging",
    "class": "rope",
    "invoices": [
      {"number": "17", "period": {"first": "2026-06-01", "last": "2026-06-10"}, "amount": 10000}
    ],
    "certificates": [
      {"coverage": "workers_compensation", "period": {"first": "2025-06-07", "last": "2026-06-06"}}
    ]
  }]
}
```

Build the command, and give it both files:

```sh
stet build
tmp/main policy.json records.json
```

It prints this statement:

```text
Premium audit for 2026-01-01 to 2026-12-31

Pay
  rope: Rope work                                        4,400.00
  office: Office work                                      400.00
  Excluded: covered by the subcontractor's certificate   6,000.00
  Total                                                 10,800.00

Premium
  rope: 4,400.00 at 18.5 per 100   814.00
  office: 400.00 at 0.35 per 100     1.40
  Audited premium                  815.40
  Estimated premium, already paid  500.00
  Extra premium due                315.40

Missing documents
  Granite Rigging: a workers' compensation certificate, which could save 740.00
    2026-06-07 to 2026-06-10
  With all of these, the premium could fall to 75.40.
```

Ana's time records put half of her pay in the office. The rope class has the other half, and 4,000.00
of the invoice for its four uninsured days. [example/](example) has a larger audit, with overtime,
discounts and minimums.

Add `--ledger` to see where each payment went, or `--json` to get the whole audit as JSON. The command
exits with 1 for invalid input, 2 for a wrong command line or a file that can't be read, and 3 if its
output was lost.

## The input

A `period` is `{"first": DATE, "last": DATE}`, and includes both days. Fields marked ? may be left out,
and unknown ones are refused.

| Record | Fields |
|-|-|
| Policy | `period`, `estimated_premium` (already paid), `classes` by code, `credits`?, `size_discount`?, `minimum`?, `excludes_overtime_premium`? (true by default), `minimum_labor_percent`? (0 to 100 with up to two decimals, 0 by default) |
| Class | `name`, `rate` per 100 of pay, `minimum`? for the policy if this class has any pay |
| Credit | `name`, `percent`. Each is taken off what the earlier ones left |
| Size discount band | `over`, `percent`. It discounts the premium between `over` and the next band |
| Records | `employees`?, `subcontractors`? |
| Employee | `name`, `classes` (every kind of work that they do), `wages`, `time_records`?, `other_pay`? |
| Wage | `period`, `regular`, `hours`? (all hours paid, without which time records support nothing), `overtime`? |
| Overtime | `pay` (all of it, not just the extra), `multiplier`? (from 1 to 5, where 1.5 is time and a half) |
| Time record | `date`, `class`, `hours` |
| Other pay | `kind` (`bonus`, `leave`, `severance` or `expenses`), `period`, `amount`, `receipts`? (for expenses alone: the amount that receipts show, 0 by default) |
| Subcontractor | `name`, `class`, `invoices`, `certificates`? |
| Invoice | `number`, `period`, `amount`, `materials`? (the part of the amount that was for materials, 0 by default) |
| Certificate | `coverage` (`workers_compensation`, `general_liability` or `other`), `period`, `canceled_from`? (the first day with no cover) |

**A period is the days worked, and not the pay date.** The audit takes it at its word. With a pay date
in its place, pay can fall on the wrong side of the policy's end or follow the wrong wages, and the
statement can promise a saving from time records that would be refused, as over 24 hours in a day.

## How pay is placed

This section has the main rules, and [NOTES.md](NOTES.md) has the finer ones.

### Wages

The extra part of overtime pay comes out first, if the policy excludes it. Time records then split
the rest between the employee's classes, and each hour paid earns an equal share. Hours with no record
go to the employee's highest class, which is the one with the highest rate. So does all of the pay if
the hours paid aren't given, or if more hours were recorded than paid.

If a pay period crosses either end of the policy, the dates of its time records say which hours are
charged. Pay for hours with no record is shared by calendar days.

### Other pay

| Kind | Its period | What happens to it |
|-|-|-|
| `bonus` | The time that it rewards | It follows the wages of each pay period that has one of its days inside the policy |
| `leave` | The days off, for holiday or sick pay | It follows all of the employee's wages |
| `severance` | Any | All of it is excluded |
| `expenses` | The time that they're for | What receipts show is excluded, and the rest is placed like a bonus |

**Leave the pay and the hours for leave out of the wages.** Otherwise that pay is counted twice, and
those hours count as work with no time record.

What's left of a payment is charged for its share of calendar days inside the policy, and split
between classes in proportion to the wages that it follows, overtime premiums included. With no
charged wages to follow, it all goes to the employee's highest class. Each payment has a line in the
ledger after that employee's wages, and in JSON only those lines have a `kind`.

### Subcontractors

An invoice's labor is charged in the subcontractor's class, for its share of the days that are inside
the policy and have no valid certificate. A certificate is valid on a day if it's for workers'
compensation, and the day is within its dates and before any cancellation.

The audit is refused if two of a subcontractor's workers' compensation certificates have the same
period and disagree about `canceled_from`, even by one of them leaving it out. So if cover was
reinstated, replace the canceled entry. Identical certificates are accepted. **A cancellation only
applies to its own period:** a certificate with any other dates still covers its own days, even if
it's the canceled one with a date mistyped.

An invoice's `materials` are excluded as "materials" (`materials` in JSON), and the rest is labor.
They can't be more than its `amount`. Nor can they bring its labor below the policy's
`minimum_labor_percent` of that amount, rounded up to a cent. So at 50, an invoice of 10,000.00 with
8,000.00 of materials has 5,000.00 of labor, and only 5,000.00 is excluded. If a certificate covers
half of that invoice's days, the charge is 2,500.00. Each invoice is taken by itself, and the ledger
shows its whole amount, with materials as the last part.

## Missing documents

If any documents could lower the premium, the statement ends with them, the days that each is missing
for, and what each could save by itself. A saving has to suppose what the document will show.

| Document | In JSON | Its saving supposes that |
|-|-|-|
| Time records | `time_records` | All the hours in question were worked in the class that saves the most |
| The hours paid | `hours_paid` | They were exactly the hours recorded |
| The rate of overtime pay | `overtime_rates` | It was time and a half |
| Receipts for expenses | `receipts` | They're for the whole payment |
| A certificate | `certificate` | It covers all the days listed |

A document that saves nothing by itself is listed if the premium with all of them depends on it, as
when two certificates are both needed to be rid of a class's minimum. Its saving is 0, and the statement
says that it "helps only along with others". **Such a document may not be needed** if the time records
show a class other than the one that the audit supposed.

### Time records

**The saving from time records is a best case.** It can suppose that hours already recorded on ropes,
which support nothing as they stand, were office work. That happens when the hours paid aren't given,
or when more hours were recorded than paid.

The saving supposes only that pay now charged moves to another class, and never that it falls outside
the policy. So an employee with one class is never asked for time records. Real records may show
that more or fewer of the hours were inside the policy.

### The hours paid

If a pay period has time records, but `hours` is left out or 0, the firm is asked for the hours paid
and not for time records. Nobody can tell whether such records are complete, and the saving supposes
that they are. Once the hours are given, any records that are still missing are asked for. An employee
whose records in all such periods show only their highest class is asked for time records instead,
since those may be a log of the risky work alone.

The hours paid for a pay period that crosses an end of the policy can raise the premium. So if those
for just an employee's periods wholly inside it would save something, and more than those for all of
their periods would, only the periods inside are listed. **No other choice of periods is tried,** so a
saving can go unlisted, as when one end of the policy would help and the other would do more harm.

### The premium with every document

"Could fall to" (`premium_with_all` in JSON) isn't always the premium with every document listed.
Documents that each save something can do worse together than the first does alone, and the figure is
then the premium with that one. If they'd cost even a cent more, the statement ends like this, and
only then does `missing` in JSON have `"first_alone": true`:

      With the first of these alone, the premium could fall to 1,295.00.
      Sending them all would cost more.

That can happen if the hours paid move wages into a class with a high minimum. It can also happen in
a pay period that crosses an end of the policy, where the hours paid can bring more wages inside, and
still save something by moving expenses to a lower class. With full receipts, only the harm is left.
The statement doesn't say which document does the harm, and a firm may pay less than the figure by
sending only the others.

## Using the library

Add it to a Stet project with `stet add DIR firm/premium_audit`, where DIR is this folder.
[premium_audit.stet](premium_audit.stet) lists its types. Its `run(policy, records)` is `audit.run`
in src/, and does no input or output. It returns an `Audit`, or fails with `InvalidRecords` or
`TooLarge`.

```stet
import json
import firm/premium_audit { Policy, Records }

pub fn outcome(policy_json: Str, records_json: Str) -> Text {
  policy = json.decode_strict<Policy>(policy_json)
  records = json.decode_strict<Records>(records_json)
  match premium_audit.run(policy, records).balance {
    :extra_premium(amount) => "pay {amount}"
    :refund(amount) => "get back {amount}"
    :settled => "all square"
  }
}
```

## What's proved

These hold of every `Audit` that `audit.run` returns. The proofs don't cover reading JSON or
printing, nor that valid input gets an answer. They take the records at their word, so a time record
that's listed twice counts twice, and a mistyped overtime multiplier from 1 to 5 is used as given.

- **The parts fit together.** The ledger has one line for each of an employee's wages and then each
  payment of their other pay, and last for each invoice, placed by the rules below. The totals by
  class and by reason are that ledger's, and the premium rates those totals. No pay is charged in a
  class that the policy has no rate for.
- **Every cent is accounted for.** Each ledger line's parts add up to its payment, and each part has
  one class or one reason for exclusion. The totals by class and by reason add up to all the pay in
  the records.
- **A split needs time records from inside the policy.** An employee's pay goes only to their own
  classes. Of a wage, a class below their highest rate gets no more than its hours recorded inside
  the policy earned, rounded up to a cent, and so nothing if it has none. Each hour paid earns an
  equal share of the wage, less any excluded overtime premium. Pay periods that overlap are refused,
  so no record supports two wages.
- **Time records do earn the lower rate.** If they're for no more than the hours paid, each class
  gets at least what its hours recorded inside the policy earned, rounded down to a cent.
- **Wages earned outside the policy are excluded, and the rest are charged,** once any excluded
  overtime premium is out.
  - A pay period that's wholly outside costs nothing, and one that's wholly inside is all charged.
  - If the records match the hours paid, the charge is less than a cent from what the hours inside
    earned.
  - If they're for fewer hours, it's less than three cents from that plus the calendar share of the
    unrecorded hours.
  - If there are none, or too many, or the hours paid aren't given, it's exactly the calendar share,
    rounded down, and all at the highest rate.
- **Severance and expenses.** All of severance is excluded. What's excluded as expenses is just what
  that payment's receipts show, up to its amount. Of what's left of any other pay, exactly the
  calendar share inside the policy is charged, rounded down, and the rest is excluded as outside it.
- **Other pay follows the wages.** Its charge is split between classes as the wages that it follows
  are, overtime premiums included, to within a cent. A class with none of those wages gets nothing.
  If there are no charged wages to follow, it all goes to the employee's highest rate. A bonus or
  expenses pick their wages by the dates on the ledger's lines, and those dates are only tested.
- **Listing other pay never changes where a wage or an invoice goes.**
- **Materials.** What's excluded as materials is what the invoice lists, or as much of that as leaves
  the minimum for labor. It's never more than is listed. With none listed, all of the invoice is
  labor, whatever the minimum.
- **Covered days aren't charged.** An invoice's labor is spread evenly over its calendar days. The
  charge is exactly the share for the days inside the policy with no valid certificate, rounded down
  to a cent, and it names just those days. So it can be less than the minimum for labor. The rest of
  the labor inside the policy is excluded as insured.
- **Listing a certificate again can't undo its cancellation.** From the day that workers'
  compensation is canceled, none of that subcontractor's certificates with the same period covers a
  day. It's only tested that certificates which agree are accepted.
- **Only the extra part of overtime is excluded,** and only if the policy says so. That's never more
  than four fifths of the overtime pay.
- **The premium follows the policy.** A class's premium is its pay at its rate. Each credit is its
  percentage of what the earlier ones left, and each size band's is of its own part of what they all
  left. Each is rounded to the nearest cent. The total is what's left or the minimum, whichever is
  more, and the minimum is the highest of the policy's and those of the classes that have pay.
- **The bill or refund** is the audited premium less the estimate.
- **The advice agrees with itself.** If any document is listed, "could fall to" is below the audited
  premium, by at least the largest saving listed. It's never below the policy's minimum. That doesn't
  prove that a firm would pay it, and
  [sending every document can cost more](#the-premium-with-every-document). The savings themselves,
  and that no useful document is left out, are only tested.

Ranges, and that the amounts fit when they're added up, are checked at run time.

## What's only tested

Many of the tests run on generated firms. Those have three classes, each with its own minimum and a
rate that's often tied, and up to three credits and three size bands. Each employee has up to three
payments of other pay. Invoices may have materials, and the policy a minimum for labor.

On those firms, the tests check the following:

- Odd cents go where a plain day-by-day model puts them, and the model agrees about which of two
  classes with the same rate is the higher.
- A ledger line for wages or other pay has the right payee, kind and dates, and true words for why pay
  is in its class. The parts of other pay and of invoices are in order. An invoice's payee and dates
  are tested by examples.
- The minimum for labor changes nothing in the audit of a firm with no materials, and giving an
  overtime rate never shifts other pay.
- Each missing document gives its saving, all of them give the premium stated, and one with no saving
  is needed by the others. The documents are supplied and the audit is run again. For time records in
  a pay period that crosses an end of the policy, the model stands in for that.
- The pay periods and expenses listed are those that a model of the advice lists, including when the
  hours paid are asked for just the periods inside the policy.
- Giving the recorded hours as the hours paid lowers the premium by exactly the stated saving, and no
  pay period is listed for both those and time records.
- The statement says "With all of these" just if the documents listed would cost no more than its
  figure, and otherwise the figure is the first one's. Luck in where an odd cent falls isn't searched
  for.

A search on smaller firms, with up to five payees and nothing to round, tries every class that the
time records could show. It checks the statement's last lines too, and that no documents could do
better than the stated savings and premium. The hours paid are taken as given if they lower the premium
by themselves, left out if they raise it, and otherwise tried both ways.

Other tests check that valid input is accepted, and that a day of over 24 recorded hours isn't. Nor is
a name or an invoice that's repeated in another case, with other spacing, or with the invisible and
lookalike characters that NOTES.md lists. Reading the JSON, the printed output, the exit codes and
calling the library from another project are tested too.

An audit of 2,000 employees with a million time records, and 104,000 invoices, takes about 3 seconds.
With 168,000 payments of other pay as well, it takes under three times as long. Time grows with one
payee's pay periods times their time records or their other pay, or their invoices times their
certificates: 8,000 invoices and 8,000 certificates from one subcontractor take about 17 seconds. It
also grows with the number of classes that each employee has.

## Working on the code

`stet prove --thorough` proves the claims, and `stet test --thorough --scripts` runs every test. Start
reading at `run` in [src/audit.stet](src/audit.stet). The top of [src/missing.stet](src/missing.stet)
explains how the missing documents are found.

A rule's examples are in the .tests file beside the module that has the rule, and a new one goes there
too, even if it's a whole audit. They share the inputs in `samples.tests` and the ways to read a result
in `outcomes.tests`.

| The rules for | Are tested in src/ by |
|-|-|
| Wages, overtime and time records | `employee.tests`, `wage.tests` and `ranking.tests` |
| Other pay | `other_pay.tests` |
| Invoices, materials and certificates | `subcontractor.tests` |
| The premium, and the bill or refund | `premium.tests` and `audit.tests` |
| Records that are refused | `records.tests` and `names.tests` |
| Which documents are lacking, and what each would change | `prospect.tests` |
| When the hours paid are asked for | `hours_paid.tests` |
| The class that time records are hoped to show | `hope.tests` |
| Which documents are listed, their order and the final figure | `missing.tests` |
| The statement's layout, the JSON input and the command | `report.tests` and `main.tests` |

The tests on generated firms are in [src/generated/](src/generated), where `firms.tests` says what each
file does. The scripts in [test/](test) run the built command, on large firms and on the example above.
