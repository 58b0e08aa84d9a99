# Notes

## Rules that must always hold

1. Every cent that I paid is in exactly one class, or is excluded for a stated reason.
2. My employee's wages are in a class below their highest rate only as far as time records dated
   inside the policy support it. Where the records match the hours paid, I'm charged for the hours
   inside the policy and no others, to within odd cents.
3. Other pay follows the wages, and never moves a wage or an invoice. No class gets a greater share
   of its charge than it has of the wages followed, to within a cent. With none to follow, only the
   highest class gets any.
4. I'm never charged for a subcontractor's day that a valid certificate covers, and every other day
   of theirs in the policy period is counted. Listing a canceled certificate again, with the same
   period and no cancellation, never lowers my premium.
5. No more is excluded than my records show: the extra part of overtime and never the ordinary pay
   for those hours, the expenses that have receipts, and the materials that an invoice lists. With
   no materials, all of an invoice is labor, whatever the minimum for labor.
6. A discount never raises my premium, and I never pay less than the minimum.
7. My bill or refund is exactly the audited premium less the estimate that I paid.
8. I'm only asked for a document that could lower my premium, and never for both the hours paid and
   time records for one pay period.
9. If I give the recorded hours as the hours paid for the periods listed, my premium falls by exactly
   the saving stated.
10. If the statement says "With all of these", sending all of them as it supposes costs no more than
    its figure.

## Other rules

These are the ones that neither SPEC.md nor README.md gives.

### Placing pay

- Time records are held against a whole pay period, and one that's in none of the employee's pay
  periods is ignored.
- Of two classes with the same rate, the higher is the one with the higher minimum, and then the one
  with the later code.
- The ledger shows the charge for a wage as one amount if the employee has one class, even where
  time records decide how much of it is inside the policy.
- Overtime with no multiplier is charged in full.
- An overtime premium, severance, expenses with receipts and materials come off first. Each is listed
  as that, whatever its dates and whatever certificates there are.
- Each pay period that other pay follows counts whole, however few of the payment's days it has.
- A certificate's limits and its issuer aren't checked.
- Weekends count among an invoice's days. A firm that knows better when the work was done can list
  the invoice in parts, each with its own number.
- In the ledger, an invoice's labor is in the order charged, insured, outside the policy.

### Rounding

- An overtime premium is rounded down. Where an amount is rounded to the nearest cent, a half goes up.
- When pay is split, odd cents go to the largest remainders, and in a tie to the lower class. In a
  split by hours, the recorded hours outside the policy are one share, which comes before the classes
  in a tie, and the unrecorded hours come last.

### Missing documents

- A document is only asked for a pay period or a payment that has a day inside the policy, and its
  whole period is listed. Receipts are missing if they're for less than the amount.
- Neither time records nor the hours paid are asked for a pay period in which nothing was paid.
- A pay period's overtime rate isn't asked for if its records put every hour outside the policy.
- Time records of 0 hours don't make the hours paid missing. A pay period that does lack them is never
  listed for time records, and their saving leaves it as it is. If it isn't listed for the hours paid
  either, "could fall to" doesn't suppose those.
- Hours paid that would raise the premium by themselves are never listed or counted, even if they'd
  lower it along with other documents. They're asked for once those are in. Hours paid that save
  nothing by themselves are counted only where they help.
- Every saving, and the premium with every document, counts the other pay that would move with the
  wages.
- The largest saving is listed first, and even a cent is listed. One employee's equal savings are in
  the order time records, the hours paid, overtime rates, receipts.
- Of two documents that only help along with others and would do equally well, only the later is
  listed.
- "Could fall to" supposes that the time records show whichever classes are cheapest for the whole
  firm, minimums included. Rounding can make one document do better by itself than they all do, but
  other luck in where an odd cent falls isn't searched for.
- "Sending them all would cost more" supposes the classes that are cheapest with just the documents
  listed. It's never said of a single document.

### Refusals

- The audit is refused if an employee, a subcontractor or one subcontractor's invoice number is
  listed twice. Names are printed as given, so two people with the same name need something to tell
  them apart.
- That comparison first drops invisible characters (Unicode's default ignorable ones), and ignores
  case and white space at either end. Any other run of white space counts as one space, tabs and
  no-break spaces included, so "AB" and "A B" differ. i, I, ı and İ are one letter, however the dot is
  typed. A plain hyphen, U+2010 to U+2015 and the minus sign are one character, and so are ', ‘ and ’.
  Accents still tell "Jose" from "José".
- It's also refused if a class isn't the policy's, a time record is in a class that isn't the
  employee's, or an employee has more than 24 hours recorded on a day. The hours paid may exceed 24
  a day.
- An employee's pay periods can't overlap. The periods of other pay may overlap them and each other,
  and identical payments both count.
- `receipts` on anything but expenses is refused, even if it's 0.
- No amount can be negative, so a correction or a credit note is netted against what it corrects.
