# Reviews

## 2027-01-09, at 9bd5570

**No bug found.**

### What I tried

- About 80,000 random firms of up to five classes, against a model written apart from the project's
  tests. Every ledger amount and premium matched. The advice matched a search of the documents, but
  for rounding and for the first case below.
- 20,000 more, supplying each listed document for just the days listed, except time records across
  an end of the policy. Every saving was exact, and the printed figures were those of the JSON.
- The edges of materials, the minimum for labor, cancellations and dates, and the largest amounts.
  Repeated keys, names and documents, cut files, other encodings, and control characters in names.
- Links, pipes, a full disk, the audit's output as its input, and the README's library sample.
- 600 classes, 50,000 subcontractors, 100,000 invoices from one of them, and the sizes below.

### For the owner to decide

These follow README.md and NOTES.md, or are cases that they leave open, but each could hurt a user.
The policy is for 2026, with rope at 18.5 and office at 0.35.

1. **A class's minimum can make "could fall to" wrong in either direction.** Add a class, yard, at 5
   with a minimum of 1,500. Ana (rope and yard) has wages of 2,000, 8 hours recorded in the yard, and
   no hours paid. Two uninsured riggers bill 5,000 each. The statement asks for both certificates and
   her hours, and says "With all of these, the premium could fall to 1,295.00". With all three it's
   1,500.00, and with just the certificates it's 370.00. README.md gave this limit only for expenses
   in a pay period that crosses an end of the policy (148.00 stated and 263.90 paid, in my case).
   Minimums caused it in 108 of the random firms. Should the statement warn of it?
2. **The minimum for labor isn't a minimum on the charge,** which is NOTES.md's open question. At 50,
   an invoice of 10,000 with half its days insured is charged as 5,000.00. Listing 8,000 of materials
   brings that to 2,500.00, though the ticket says that they can't bring "the charge" below 50%.
3. **Time records that are listed twice count twice,** if the hours paid have room. With 2,000 for 40
   hours and five office records of 4 hours, the premium is 188.50. With those five listed twice it's
   7.00, and no records are asked for. Should identical records be refused or pointed out?
4. **The saving from time records can suppose that recorded rope work never happened.** With 2,000 of
   wages, 32 hours recorded on ropes and no hours paid, the premium of 370.00 "could fall to 7.00".
   Completing the week with 8 office hours gives 297.40. It also says 7.00 for 40 hours recorded on
   ropes and 39.99 paid, where correcting the hours would save nothing.
5. **Time records across an end of the policy can raise the premium, or lower it unasked.** Take 2,800
   for 32 hours from 2026-12-28 to 2027-01-10, which costs 148.00. Records "could save 145.20", but
   if they show rope work in December, it's 518.00. An employee with only the rope class isn't asked
   for them, though records of work in January would make it 0.00.
6. **An overtime multiplier has no upper limit.** With 150 typed for 150%, 1,490.00 of 1,500 is
   excluded where 500.00 is right, with no warning.
7. **Large firms can take a minute and a half.** 2,000 employees with three classes, daily pay and
   daily expenses take 93 s, and 12 s with no other pay. On weekly pay and expenses, they take 7 s
   with two classes each, and 88 s with twenty.
