# Notes

## Open questions

None.

## Rules that must always hold

1. Every cent that I paid is in exactly one class, or is excluded for a stated reason.
2. My employee's pay is in a class below their highest rate only as far as time records dated inside
   the policy support it. They support other pay through the wages that it follows.
3. I'm never charged for a subcontractor's day that a valid certificate covers, and every other day
   of theirs in the policy period is counted.
4. Only the extra part of overtime pay is excluded, and never the ordinary pay for those hours.
5. A discount never raises my premium, and I never pay less than the minimum.
6. My bill or refund is exactly the audited premium less the estimate that I paid.
7. I'm only asked for a document that could lower my premium.
8. Where the time records match the hours paid, my wages are charged for the hours inside the policy
   and no others, to within odd cents.
9. If I give the recorded hours as the hours paid for the periods listed, my premium falls by exactly
   the saving stated.
10. I'm never asked for both the hours paid and time records for one pay period.
11. No class gets a greater share of the charge for other pay than it has of the wages followed, to
    within a cent. With none to follow, only the highest class gets any.
12. Listing other pay never changes where any wage or invoice goes.
13. No more is excluded as expenses than my receipts show.
14. No more is excluded as materials than my invoice lists.
15. If my records have no materials, the minimum for labor changes nothing, and all of each invoice is
    labor.
16. Listing a certificate again, with the same period and no cancellation, never lowers my premium if
    it was canceled.
17. If the statement says "With all of these", sending all of them as it supposes costs no more than
    its figure.

## Other rules

- If time records cover only some of the hours paid, the recorded hours are split as recorded, and
  the rest go to the employee's highest-rated class.
- Time records are held against a whole pay period. If they show more hours than were paid, or the
  hours paid are 0 or not given, they support nothing, and all of that pay counts as unrecorded.
- A time record that's in none of the employee's pay periods is ignored.
- Of two classes with the same rate, the higher is the one with the higher minimum, and then the one
  with the later code.
- In a pay period that crosses either end of the policy, the overtime premium comes out first, and
  each hour paid carries an equal share of the rest. Hours recorded inside the policy go to their
  class, and those recorded outside are excluded. Pay for unrecorded hours is shared by calendar
  days, and the part inside goes to the highest rate.
- That holds for an employee with one class too. The ledger shows their charge as one amount.
- Severance, and expenses with receipts, are listed as that whatever their dates. What's left of
  other pay is shared by calendar days, whatever the time records show.
- Each pay period that other pay follows counts whole, however few of the payment's days it has.
- In a split of other pay, odd cents go to the largest remainders, and in a tie to the lower class.
- A certificate is valid on a day if it's for workers' compensation, and the day is within its dates
  and before any cancellation. Its limits and its issuer aren't checked.
- An invoice is earned evenly on every calendar day of its period, weekends included. A firm that
  knows better can list it in parts, each with its own number.
- Materials come off an invoice first, as far as the minimum for labor allows, and are listed as that
  whatever its dates and certificates. The rest is labor, and is shared by days. So the minimum is on
  the labor and not on the charge: days that are insured or outside the policy take their share of it.
- An invoice's parts are in the order charged, insured, outside the policy, materials.
- Percentage credits are taken off first, and then a discount by size of premium. Last comes the
  highest of the policy's minimum and those of the classes that have pay.
- An overtime premium is listed as that, even if it was earned outside the policy period. Overtime
  with no multiplier is charged in full.
- An overtime premium, and a share by calendar days that's inside the policy, are rounded down. Each
  class's premium and each discount or band is rounded to the nearest cent, with halves going up.
- In a split by hours, odd cents go to the largest remainders. A tie goes first to the recorded
  hours outside the policy, which are one share, then to the lower rate, and last to unrecorded
  hours.
- The hours paid are missing for a pay period that has some pay, a day inside the policy, time
  records of more than 0 hours, and `hours` left out or 0. Time records aren't asked for such a
  period, and their saving leaves it as it is.
- But if all the hours recorded in all of an employee's such periods are in their highest class, the
  records may be a log of the risky work alone. Then it's time records that are missing, and not the
  hours paid. So an employee with one class is asked for neither.
- If the hours paid for just those periods that are wholly inside the policy would save something,
  and more than those for all of them would, only they are listed, and "could fall to" supposes only
  them. The periods left out aren't listed for time records either. No other choice is tried.
- Receipts are missing for each expenses payment that has a day inside the policy and receipts below
  its amount. Its whole period is listed.
- A document's saving supposes that a certificate covers all the days listed, that overtime was time
  and a half, that the hours paid were just those recorded, that receipts are for the whole payment,
  or that time records put all the hours in question in the class that saves the most. Every saving,
  and the premium with every document, counts the other pay that would move with the wages.
- The largest saving is listed first, and even a cent is listed. One employee's equal savings are in
  the order time records, the hours paid, overtime rates, receipts.
- A pay period's overtime rate isn't asked for if its records put every hour outside the policy.
- Time records aren't asked for a pay period in which nothing was paid.
- A document that saves nothing by itself is listed, with a saving of 0, if the premium with every
  document depends on it. Of two that would do equally well, only the later is listed. Hours paid
  that would raise the premium by themselves are never listed or counted, even if they'd lower it
  along with other documents. They're asked for once those are in.
- That premium supposes that the time records show whichever classes are cheapest for the whole
  firm, minimums included. It counts hours paid that save nothing by themselves only where they
  help. If one document does better by itself, it's the premium with that one. Rounding can cause
  that, and so can hours paid that do harm once the others are in. Each is still listed. Other
  luck in where an odd cent falls isn't searched for.
- "Sending them all would cost more" supposes the classes that are cheapest with just the documents
  listed. It's never said of a single document.
- The audit is refused if an employee, a subcontractor or one subcontractor's invoice number is
  listed twice, ignoring case and white space at either end. Any other run of white space counts as
  one space, tabs and no-break spaces included, so "AB" and "A B" differ. Names are printed as given.
  Two people with the same name need something to tell them apart.
- In that comparison, invisible characters (Unicode's default ignorable ones) are dropped first. i, I,
  ı and İ are one letter, however the dot is typed. A plain hyphen, U+2010 to U+2015 and the minus
  sign are one character, and so are ', ‘ and ’. Accents still tell "Jose" from "José".
- It's also refused if a class isn't the policy's, a time record is in a class that isn't the
  employee's, or an employee has more than 24 hours recorded on a day. The hours paid may exceed 24
  a day.
- An employee's pay periods can't overlap. The periods of other pay may overlap them and each other,
  and identical payments both count.
- `receipts` on anything but expenses is refused, even if it's 0.
- No amount can be negative, so a correction or a credit note is netted against what it corrects.
