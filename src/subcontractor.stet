// Charges a subcontractor's invoices for the days on which they had no insurance of their own.
import time { Date }
import ./ledger { Line, Reason, cents_charged, cents_excluded, cents_in_class }
import ./money { Amount, Percent }
import ./period { Period, uncovered_days }
import ./policy { Code, Policy }

pub data Invoice {
  number: Text,
  period: Period,
  amount: Amount,
  materials: Amount = 0,  // The part of the amount that was for materials.
} where materials <= amount, "materials can't be more than the amount"

pub type Coverage = workers_compensation | general_liability | other

pub data Certificate {
  coverage: Coverage,
  period: Period,
  canceled_from: Date? = none,  // The first day with no cover.
}

pub data Subcontractor {
  name: Text,
  class: Code,
  invoices: List<Invoice>,
  certificates: List<Certificate> = [],
}

pub spec fn Certificate.covers(self, day: Int) -> Bool {
  @coverage is :workers_compensation
    and @period.first.day_number() <= day <= @period.last.day_number()
    and not (@canceled_from is some(canceled) and canceled.day_number() <= day)
}

pub spec fn Subcontractor.is_insured_on(self, day: Int) -> Bool {
  @certificates.any(certificate => certificate.covers(day))
}

pub spec fn Subcontractor.is_insured_throughout(self, worked: Period) -> Bool {
  every day in worked.start()..worked.end() {
    @certificates.any(certificate => certificate.covers(day))
  }
}

// Once workers' compensation is canceled, no certificate with the same period covers a day again.
pub spec fn Subcontractor.keeps_cancellations(self) -> Bool {
  every canceled in @certificates {
    if canceled.coverage is :workers_compensation and canceled.canceled_from is some(date) {
      every other in @certificates {
        every day: Int {
          if other.period == canceled.period and other.covers(day) { day < date.day_number() }
        }
      }
    }
  }
}

// `days` are the invoice's days that are in the policy and under no valid certificate.
spec fn Subcontractor.are_uninsured_days(
  self,
  days: [Period],
  invoice: Invoice,
  policy_period: Period,
) -> Bool {
  opaque
  every day: Int {
    days.any(run => run.has(day))
      == (invoice.period.has(day) and policy_period.has(day) and not @is_insured_on(day))
  }
}

// Counts the days of `start..end` that no certificate covers, one day at a time.
pub spec fn uninsured_days(start: Int, end: Int, certificates: [Certificate]) -> Int {
  decreases end - start
  claim result >= 0
  claim if (every day in start..end { certificates.any(certificate => certificate.covers(day)) }) {
    result == 0
  }

  if end <= start { return 0 }
  is_insured = certificates.any(certificate => certificate.covers(end - 1))
  uninsured_days(start, end - 1, certificates) + if is_insured { 0 } else { 1 }
}

// Returns the days that the certificate covers, or none if it covers no day.
fn Certificate.valid_period(self) -> Period? {
  claim every day: Int { @covers(day) == (result is some(valid) and valid.has(day)) }

  if @coverage is not :workers_compensation { return none }
  canceled = @canceled_from else return @period
  end = min(@period.end(), canceled.day_number())
  if @period.start() < end { period.between(@period.start(), end) } else { none }
}

fn Subcontractor.uninsured_periods(self, worked: Period) -> List<Period> {
  claim result.sum(gap => gap.days()) == uninsured_days(worked.start(), worked.end(), @certificates)
  claim every day: Int {
    result.any(gap => gap.has(day)) == (worked.has(day) and not @is_insured_on(day))
  }

  covers = @certificates.filter_map(certificate => certificate.valid_period())
  proof same_days(worked.start(), worked.end(), @certificates, covers)
  worked.gaps(covers)
}

proof fn same_days(start: Int, end: Int, certificates: [Certificate], covers: [Period]) {
  require every day in start..end {
    certificates.any(certificate => certificate.covers(day)) == covers.any(cover => cover.has(day))
  }

  decreases end - start
  claim uninsured_days(start, end, certificates) == uncovered_days(start, end, covers)

  if start < end { same_days(start, end - 1, certificates, covers) }
}

// What isn't materials, or else the minimum percentage of the amount, rounded up to a cent.
spec fn Invoice.labor_cents(self, minimum: Percent) -> Int {
  max(@amount.units - @materials.units, (@amount.units * minimum.units + 99_99) / 100_00)
}

// The minimum is on the labor, before that's shared by days. One on the charge itself would bring
// back days that a certificate covers.
fn Invoice.labor(self, minimum: Percent) -> Amount {
  claim result.units == @labor_cents(minimum)

  // With no materials, all of the invoice is labor, whatever the minimum.
  claim if @materials == 0 { result == @amount }

  max(@amount - @materials, money.share(@amount, minimum.units, 100_00, :up))
}

// Materials come off first, and the labor is spread evenly over the invoice's days. The charge is
// rounded down, so that not even part of a cent is charged for a covered day.
internal fn Subcontractor.place(self, invoice: Invoice, policy: Policy) -> Line {
  spec days_to_charge = uninsured_days(
    max(invoice.period.start(), policy.period.start()),
    min(invoice.period.end(), policy.period.end()),
    @certificates,
  )

  spec labor_cents = invoice.labor_cents(policy.minimum_labor_percent)

  claim result.pay == invoice.amount

  // What isn't labor is excluded as materials. That's never more than the invoice lists, and never
  // leaves less than the minimum.
  claim cents_excluded(result.parts, :materials) == invoice.amount.units - labor_cents
  claim cents_excluded(result.parts, :materials) <= invoice.materials.units
  claim (invoice.amount.units - cents_excluded(result.parts, :materials)) * 100_00
    >= invoice.amount.units * policy.minimum_labor_percent.units

  // The charge is the uninsured days' share of the labor, and it's all in one class.
  claim cents_charged(result.parts) == labor_cents * days_to_charge / invoice.period.days()
  claim cents_in_class(result.parts, @class) == cents_charged(result.parts)
  claim every class: Text { class == @class or cents_in_class(result.parts, class) == 0 }

  // The days that a charge names are just those.
  claim every part in result.parts {
    if part.placement is :charged(charge) {
      @are_uninsured_days(charge.days, invoice, policy.period)
    }
  }

  // The share of the days outside the policy is excluded as that, and the rest as insured.
  claim cents_charged(result.parts) + cents_excluded(result.parts, :insured)
    == labor_cents * invoice.period.days_in(policy.period) / invoice.period.days()
  claim every reason: Reason {
    reason is :insured | :outside_policy | :materials or cents_excluded(result.parts, reason) == 0
  }

  // Whatever the minimum, the charge is never more than was billed for the uninsured days.
  claim cents_charged(result.parts) * invoice.period.days() <= invoice.amount.units * days_to_charge

  // Work that was insured throughout costs nothing, however many certificates that took.
  claim if @is_insured_throughout(invoice.period) { cents_charged(result.parts) == 0 }

  labor = invoice.labor(policy.minimum_labor_percent)
  materials = ledger.excluded(invoice.amount - labor, :materials)
  parts: List<ledger.Part> = if invoice.period.overlap(policy.period) is some(worked) {
    prove worked.days() == invoice.period.days_in(policy.period)
    gaps = @uninsured_periods(worked)
    prove gaps.sum(gap => gap.days()) == days_to_charge
    prove @are_uninsured_days(gaps, invoice, policy.period)
    inside = money.share(labor, worked.days(), invoice.period.days(), :down)
    uninsured = money.share(labor, gaps.sum(gap => gap.days()), invoice.period.days(), :down)
    [
      ledger.charged(uninsured, @class, :uninsured_days, gaps),
      ledger.excluded(inside - uninsured, :insured),
      ledger.excluded(labor - inside, :outside_policy),
      materials,
    ]
  } else {
    [ledger.excluded(labor, :outside_policy), materials]
  }

  prove cents_charged(parts) == labor.units * days_to_charge / invoice.period.days()
  prove cents_charged(parts) * invoice.period.days() <= labor.units * days_to_charge
  prove labor.units * days_to_charge <= invoice.amount.units * days_to_charge
  prove cents_charged(parts) + cents_excluded(parts, :insured)
    == labor.units * invoice.period.days_in(policy.period) / invoice.period.days()
  Line(@name, invoice.number, none, invoice.period, invoice.amount, parts)
}

// From `start` on, the ledger has each of their invoices as `place` placed it.
pub spec fn Subcontractor.is_placed_at(self, lines: [Line], start: Int, policy: Policy) -> Bool {
  every i, invoice in @invoices {
    if @place(invoice, policy) returns line { lines.get(start + i) == line }
  }
}

internal fn Subcontractor.lines(self, policy: Policy) -> List<Line> {
  claim result.sum(line => line.pay.units) == @invoices.sum(invoice => invoice.amount.units)
  claim result.size == @invoices.size and @is_placed_at(result, 0, policy)
  claim every class: Text { class == @class or ledger.class_total(result, class) == 0 }

  var lines = List<Line>()
  for invoice in @invoices { lines.push(@place(invoice, policy)) }
  lines
}
