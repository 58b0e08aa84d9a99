# Notes

## Open questions

SPEC.md is a short brief, so these were decided here. Each changes what a firm pays.

1. **What if time records cover only some of the hours paid?** The recorded hours are split as
   recorded, and the rest go to the employee's highest-rated class. Some insurers are stricter, and
   put all of that pay there.
2. **What makes a certificate valid?** It is for workers' compensation, and the day is within its
   dates and before any cancellation. Its limits and its issuer aren't checked.
3. **On which days was an invoice earned?** Evenly on every calendar day of its period, weekends
   included. A firm that knows better can list the invoice in parts.
4. **Is all of an invoice pay?** Yes. Nothing is taken off for materials, so give the labor alone.
5. **Which discounts and minimums are there?** Percentage credits, then a discount by size of
   premium, and last the highest of the policy's minimum and those of the classes that have pay.

## Rules that must always hold

1. Every cent that I paid is in exactly one class, or is excluded for a stated reason.
2. My employee's pay is split between classes only as far as their time records support it.
3. I'm never charged for a subcontractor's day that a valid certificate covers, and every other day
   of theirs in the policy period is counted.
4. Only the extra part of overtime pay is excluded, and never the ordinary pay for those hours.
5. A discount never raises my premium, and I never pay less than the minimum.
6. My bill or refund is exactly the audited premium less the estimate that I paid.
7. I'm only asked for a document that could lower my premium.
