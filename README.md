# Insurance premium audit

A library that replaces a firm's estimated premium with an audited one, and a small command that
drives it. It sorts wages into risk classes, takes out overtime premiums, adds subcontractors for
their uninsured days, and applies the insurer's discounts and minimums. It returns the extra premium
or refund, a ledger of where each cent went, and the missing documents that would lower the premium.

## The command

    stet build
    tmp/main example/policy.json example/records.json

That prints [example/statement.txt](example/statement.txt). Add `--ledger` to see where each payment
went, or `--json` for the whole audit as JSON. It exits with 1 for invalid input, 2 for a wrong
command line or a file that can't be read, and 3 if its output was lost.

## The library

`audit.run(policy, records)` in src/audit.stet does no input or output. It returns an `Audit`, or
fails with `InvalidRecords` or `TooLarge`. From a module in src/:

```stet
import json
import ./audit
import ./policy { Policy }
import ./records { Records }

pub fn outcome(policy_json: Str, records_json: Str) -> Text {
  policy = json.decode_strict<Policy>(policy_json)
  records = json.decode_strict<Records>(records_json)
  match audit.run(policy, records).balance {
    :extra_premium(amount) => "pay {amount}"
    :refund(amount) => "get back {amount}"
    :settled => "all square"
  }
}
```

## The input

[example/](example) has both files. A `period` is `{"first": DATE, "last": DATE}`, and includes both
days. Fields marked ? may be left out, and unknown ones are refused.

| Record | Fields |
|-|-|
| Policy | `period`, `estimated_premium` (already paid), `classes` by code, `credits`?, `size_discount`?, `minimum`?, `excludes_overtime_premium`? (true by default) |
| Class | `name`, `rate` per 100 of pay, `minimum`? for the policy if this class has any pay |
| Credit | `name`, `percent`. Each is taken off what the earlier ones left |
| Size discount band | `over`, `percent`. It discounts the premium between `over` and the next band |
| Records | `employees`?, `subcontractors`? |
| Employee | `name`, `classes` (every kind of work that they do), `wages`, `time_records`? |
| Wage | `period`, `regular`, `hours`? (all hours paid, without which time records support nothing), `overtime`? |
| Overtime | `pay` (all of it, not just the extra), `multiplier`? (1.5 is time and a half) |
| Time record | `date`, `class`, `hours` |
| Subcontractor | `name`, `class`, `invoices`, `certificates`? |
| Invoice | `number`, `period`, `amount` |
| Certificate | `coverage` (`workers_compensation`, `general_liability` or `other`), `period`, `canceled_from`? (the first day with no cover) |

If a pay period crosses either end of the policy, the dates of its time records say which hours are
charged. Pay for hours with no record is shared by calendar days.

The saving from missing time records supposes only that pay now charged moves to another class, and
never that it falls outside the policy. So an employee with one class is never asked for them. Real
records may show that more or fewer of the hours were inside the policy.

[NOTES.md](NOTES.md) has the rules for where the brief is silent.

## What's proved

These hold whenever an answer is returned.

- **Every cent is accounted for.** Each ledger line's parts add up to its payment, and each part has
  one class or one reason for exclusion. The totals by class and by reason add up to all the pay in
  the records.
- **A split needs time records from inside the policy.** In placing a wage, pay goes only to the
  employee's own classes. A class below their highest rate gets no more than its hours recorded
  inside the policy earned, rounded up to a cent, and so nothing if it has none. Each hour paid
  earns an equal share of the wage, less any excluded overtime premium.
- **Only the hours inside the policy are charged.** In placing a wage whose records match the hours
  paid, the charge is less than a cent from what the hours inside earned. A pay period that's wholly
  inside the policy is all charged, apart from any excluded overtime premium.
- **Covered days aren't charged.** In placing an invoice, the charge is exactly the share of its days
  that are in the policy period and under no valid certificate, rounded down to a cent.
- **Only the extra part of overtime is excluded,** and only if the policy says so.
- **In rating a payroll,** the premium meets the policy's minimum and that of each class with pay.
  Nothing but one of those minimums takes it above the premium before discounts.
- **The bill or refund** is the audited premium less the estimate.

## What's only tested

- Against a plain day-by-day model, on generated firms: that the audit feeds each wage and invoice
  through those rules and rates the result, that time records do earn the lower rate, that records
  of too many hours support nothing, the share of unrecorded hours that's outside the policy, where
  odd cents go, and the amounts of class premiums and discounts.
- The missing documents and their savings, by supplying the documents and auditing again. For time
  records in a pay period that crosses an end of the policy, the saving is compared with the
  model's.
- Which input is refused, reading the JSON, and the printed output.
- Size: 2,000 employees with a million time records, and 104,000 invoices, take about 4 seconds.

Ranges, and that the amounts fit when they're added up, are checked at run time.
