# Reviews

## 2027-01-09, at 9bd5570

**No bug found.**

### What I tried

- About 80,000 random firms of up to five classes, against a model written apart from the project's
  tests. Every ledger amount and premium matched. The advice matched a search of the documents, but
  for rounding and for the first case below.
- 20,000 more, supplying each listed document for just the days listed, except time records across
  an end of the policy. Every saving was exact, and the printed figures were those of the JSON.
- The edges of materials, the minimum for labor, cancellations and dates, and the largest amounts.
  Repeated keys, names and documents, cut files, other encodings, and control characters in names.
- Links, pipes, a full disk, the audit's output as its input, and the README's library sample.
- 600 classes, 50,000 subcontractors, 100,000 invoices from one of them, and the sizes below.

### For the owner to decide

These follow README.md and NOTES.md, or are cases that they leave open, but each could hurt a user.
The policy is for 2026, with rope at 18.5 and office at 0.35.

1. **A class's minimum can make "could fall to" wrong in either direction.** Add a class, yard, at 5
   with a minimum of 1,500. Ana (rope and yard) has wages of 2,000, 8 hours recorded in the yard, and
   no hours paid. Two uninsured riggers bill 5,000 each. The statement asks for both certificates and
   her hours, and says "With all of these, the premium could fall to 1,295.00". With all three it's
   1,500.00, and with just the certificates it's 370.00. README.md gave this limit only for expenses
   in a pay period that crosses an end of the policy (148.00 stated and 263.90 paid, in my case).
   Minimums caused it in 108 of the random firms. Should the statement warn of it?
2. **The minimum for labor isn't a minimum on the charge,** which is NOTES.md's open question. At 50,
   an invoice of 10,000 with half its days insured is charged as 5,000.00. Listing 8,000 of materials
   brings that to 2,500.00, though the ticket says that they can't bring "the charge" below 50%.
3. **Time records that are listed twice count twice,** if the hours paid have room. With 2,000 for 40
   hours and five office records of 4 hours, the premium is 188.50. With those five listed twice it's
   7.00, and no records are asked for. Should identical records be refused or pointed out?
4. **The saving from time records can suppose that recorded rope work never happened.** With 2,000 of
   wages, 32 hours recorded on ropes and no hours paid, the premium of 370.00 "could fall to 7.00".
   Completing the week with 8 office hours gives 297.40. It also says 7.00 for 40 hours recorded on
   ropes and 39.99 paid, where correcting the hours would save nothing.
5. **Time records across an end of the policy can raise the premium, or lower it unasked.** Take 2,800
   for 32 hours from 2026-12-28 to 2027-01-10, which costs 148.00. Records "could save 145.20", but
   if they show rope work in December, it's 518.00. An employee with only the rope class isn't asked
   for them, though records of work in January would make it 0.00.
6. **An overtime multiplier has no upper limit.** With 150 typed for 150%, 1,490.00 of 1,500 is
   excluded where 500.00 is right, with no warning.
7. **Large firms can take a minute and a half.** 2,000 employees with three classes, daily pay and
   daily expenses take 93 s, and 12 s with no other pay. On weekly pay and expenses, they take 7 s
   with two classes each, and 88 s with twenty.

## 2027-01-09, at b6548e4

A second review, of what the first left out. **One small bug found.**

### What I tried

- About 91,000 random firms with many tied rates, each audited again with one thing changed: every
  list shuffled, the dates moved (as far as the years 1 and 9999), time records halved, certificates
  cut into days and repeated, empty payments and payees added, or the policy cut in two at a renewal.
  Only odd cents moved. Documents that save nothing weren't compared after a shuffle.
- About 26,000 requests for time records in those firms, supplied evenly over the days listed. Some
  9,500 crossed an end of the policy. The saving held (to 0.10 for those), but for five cases where
  other pay followed wages of under ten cents. None was asked for again.
- Names that differ in the case of one letter, for each letter that has cases. Numbers with exponents,
  in quotes or with too many places, nulls, and other spellings of dates and coverage.
- From another project, writing an audit as JSON and reading it back, as it was and with a total changed.
- 20,000 employees under 600 different minimums, ten years of records, 175,000 time records for one
  employee, and a ledger with a very long name. None took over 5 s. One employee in 600 classes took 10 s.

### Bug

The policy is for 2026, with rope at 18.5 and office at 0.35, here and below.

1. **A Turkish name that's repeated in capitals isn't refused, and is charged twice.**
   - Input, as the records:

         {"subcontractors": [
           {"name": "Yılmaz Rigging", "class": "rope", "invoices": [
             {"number": "1", "period": {"first": "2026-06-01", "last": "2026-06-10"}, "amount": 10000}]},
           {"name": "YILMAZ RIGGING", "class": "rope", "invoices": [
             {"number": "1", "period": {"first": "2026-06-01", "last": "2026-06-10"}, "amount": 10000}]}]}

   - The right answer is exit code 1 and "is listed twice", as it is for "Yilmaz Rigging". NOTES.md
     refuses a payee who's listed twice, "ignoring case", and these differ only in case.
   - The program exits with 0 and a premium of 3,700.00, where the one invoice costs 1,850.00. If the
     second entry has just a certificate for the year, it charges 1,850.00 for those covered days.
   - Employees are affected too, and so is "Çelik" with "ÇELİK". I saw it only with ı and İ.

### For the owner to decide

These are besides the seven above. None is ruled out by README.md or NOTES.md.

1. **A cancellation is lost if the certificate is also listed as it was issued.** A rigger bills
   10,000 for June, with a certificate for the year that's canceled from 2026-03-01. The premium is
   1,850.00. List the same certificate again without the cancellation, as a firm that files both
   papers might, and it's 0.00, with no warning. Should such a pair be refused?
2. **One pay period can hide the hours paid for all the others.** Ana (rope and office) has 2,000 for
   2026-06-01 to 06-07, with 16 office and 24 rope hours recorded, and no hours paid. She's asked for
   them, to save 145.20. Add 1,600 for 2026-12-28 to 2027-01-10, with 32 rope hours in December and no
   hours paid. Now the premium is 454.57 and no document is listed, since giving both makes it 520.80.
   But June's alone still save 145.20. Should the periods that help be asked for?
3. **A pay date given as the period is taken at its word.** With 4,000 for 80 hours on 2026-06-05 and
   8 office hours that day, the premium "could fall to 14.00" with records that match the hours paid.
   Such records are refused, as over 24 hours in a day, and the least that's possible is 522.20.
   Likewise, take 50,000 of unrecorded wages up to November, and 200 for office work in December. A
   bonus of 10,000 for the year gives a premium of 11,093.47, and dated 2026-12-20 it gives 9,285.70.
4. **Names that look the same can count twice.** "Granite" and "Granite" with a zero-width space are
   two payees, and invoices "G-17" with a plain and a no-break hyphen are two invoices. So 1,850.00
   becomes 3,700.00. "O'Neil" with a straight and a curly apostrophe is accepted twice too.
5. **A document that "helps only along with others" may not be needed.** Give the policy a minimum of
   400, rope one of 1,500 and office one of 300, and add yard at 5. Ana (all three) has 4,000 with no
   records, an uninsured rigger bills 1,000 on ropes, and a digger 6,000 in the yard. All three
   documents are asked for, to reach 400.00. But office records and the rigger's certificate reach
   that alone. The digger's isn't listed if office has no minimum, though that one can never apply.
