// Adds up one pay period's time records, and splits its pay between classes by them.
part timesheet_terms

import time { Date }
import ./ledger { Basis, Part, Reason, cents, cents_charged, cents_excluded, cents_in_class }
import ./money { Amount, Money }
import ./period { Period }
import ./policy { Code }
import ./ranking { Ranking }
import ./wage { Hours, Wage }

pub data TimeRecord { date: Date, class: Code, hours: Hours }

// The hours of a pay period that has some days inside the policy.
pub data Timesheet {
  period: Period,
  worked: Period,  // Its days inside the policy.
  paid: Hours?,
  inside: List<Hours>,  // Recorded on those days, for each of the employee's classes by rank.
  outside: Hours,       // Recorded on its other days, in any class.
  assumed_class: Code,  // Where the pay goes that no record supports.
} where worked.is_within(period)

// Ignores the records that are for other pay periods, and assumes the highest class.
internal fn Timesheet.new(
  wage: Wage,
  worked: Period,
  records: [TimeRecord],
  ranked: Ranking,
) -> Timesheet {
  require worked.is_within(wage.period)

  claim result.period == wage.period and result.worked == worked and result.paid == wage.hours
  claim result.assumed_class == ranked.highest()
  claim result.inside.size == ranked.classes.size and every i, class in ranked.classes {
    result.inside[i].units == hours_inside(records, class, wage.period, worked)
  }

  claim result.outside.units == hours_outside(records, wage.period, worked)
  claim if (every record in records { ranked.classes.has(record.class) }) {
    result.recorded_units() == hours_recorded(records, wage.period)
  }

  var inside = List.filled(ranked.classes.size, Hours(0)), outside: Hours = 0
  for at, record in records {
    // Each total is that of the records so far.
    invariant inside.size == ranked.classes.size and every i, class in ranked.classes {
      inside[i].units == hours_inside(records[..at], class, wage.period, worked)
    }

    invariant outside.units == hours_outside(records[..at], wage.period, worked)

    day = record.date.day_number()
    if not wage.period.has(day) { continue }
    if not worked.has(day) {
      outside += record.hours
    } else if ranked.classes.find(record.class) is some(rank) {
      inside[rank] += record.hours
    }
  }

  Timesheet {
    period: wage.period,
    worked,
    paid: wage.hours,
    inside,
    outside,
    assumed_class: ranked.highest(),
  }
}

pub fn Timesheet.crosses_an_end(self) -> Bool { @worked != @period }

pub fn Timesheet.recorded(self) -> Hours {
  Hours.units(@inside.sum(hours => hours.units)) + @outside
}

// Returns none if the records can't be held against the hours paid, and so support nothing.
pub fn Timesheet.unrecorded(self) -> Hours? {
  paid = try @paid
  recorded = @recorded()
  if paid == 0 or recorded > paid { none } else { paid - recorded }
}

// Returns the parts of the pay that were earned inside the policy. Hours recorded there go to their
// class. What the records don't account for is shared by calendar days, and goes to the assumed
// class.
internal fn Timesheet.classify(self, pay: Amount, ranked: Ranking) -> List<Part> {
  spec paid = (@paid else 0).units
  spec records_fit = 0 < paid and @recorded_units() <= paid

  require @inside.size == ranked.classes.size

  // Every part is a charge, and a pay period that's wholly inside is all charged.
  claim cents_charged(result) == cents(result) and cents(result) <= pay.units
  claim every reason: Reason { cents_excluded(result, reason) == 0 }
  claim if @worked == @period and @outside == 0 { cents(result) == pay.units }

  // No class but the assumed one gets more than its recorded hours earned.
  claim every class: Text {
    class == @assumed_class or ranked.classes.has(class) or cents_in_class(result, class) == 0
  }

  claim every i, class in ranked.classes {
    if class != @assumed_class and cents_in_class(result, class) > 0 {
      is_earned(cents_in_class(result, class), @inside[i].units, pay.units, @paid)
    }
  }

  // If the records fit the hours paid, each class gets that much, and the charge follows the hours.
  claim if records_fit {
    every i, class in ranked.classes {
      is_all_that_was_earned(
        cents_in_class(result, class),
        @inside[i].units,
        pay.units,
        @paid else 0,
      )
    }
  }

  claim if records_fit and @recorded_units() == paid {
    (cents(result) * paid - pay.units * (paid - @outside.units)).abs() < paid
  }

  claim if records_fit { @is_near_pay_inside(cents(result), pay.units) }

  // If they support nothing, the pay is shared by days, and it's all in the assumed class.
  claim if @recorded_units() == 0 or not records_fit {
    cents(result) == pay.units * @worked.days() / @period.days() and every class: Text {
      class == @assumed_class or cents_in_class(result, class) == 0
    }
  }

  if @recorded() == 0 {
    proof rounding_adds_up(self, pay.units, 0, pay.units)
    return [@by_days(pay, :unrecorded_hours)]
  }

  unrecorded = @unrecorded()
    else return [@by_days(pay, if @paid is none { :unstated_hours } else { :conflicting_records })]

  shares = @shares_of(pay, unrecorded)
  var parts = ledger.charged_to_each(ranked, shares.inside, :time_records, @worked)
  parts.push(@by_days(shares.unrecorded, :unrecorded_hours))
  proof rounding_adds_up(self, pay.units, shares.outside.units, shares.unrecorded.units)
  parts
}

// What each kind of hour earned.
type Shares { outside: Amount, inside: List<Money>, unrecorded: Amount }

// Each hour paid earns an equal share. In a tie, an odd cent goes first to the hours outside, then
// to the lower class, and last to the unrecorded hours.
fn Timesheet.shares_of(self, pay: Amount, unrecorded: Hours) -> Shares {
  spec paid = @recorded_units() + unrecorded.units

  proved require paid > 0, (@paid else 0).units == paid

  claim result.outside.units + result.inside.sum(share => share.units) + result.unrecorded.units
    == pay.units
  claim is_share(result.outside.units, pay.units, @outside.units, paid)
  claim is_share(result.unrecorded.units, pay.units, unrecorded.units, paid)
  claim result.inside.size == @inside.size and every i, hours in @inside {
    share = result.inside[i].units
    share >= 0
      and is_earned(share, hours.units, pay.units, @paid)
      and is_all_that_was_earned(share, hours.units, pay.units, @paid else 0)
  }

  weights = [@outside.units] + @inside.map(hours => hours.units) + [unrecorded.units]
  shares = Money(pay).split_by_weights(weights) else panic("some hours were paid")
  last = shares.size - 1
  prove weights.sum() == paid
  Shares { outside: shares[0], inside: copy shares[1..last], unrecorded: shares[last] }
}

// Charges the assumed class for the share of the pay that's inside by calendar days, rounded down.
fn Timesheet.by_days(self, pay: Amount, basis: Basis) -> Part {
  claim result.amount <= pay
  claim if @worked == @period { result.amount == pay }
  claim result.amount.units == pay.units * @worked.days() / @period.days()

  inside = money.share(pay, @worked.days(), @period.days(), :down)
  ledger.charged(inside, @assumed_class, basis, [@worked])
}
