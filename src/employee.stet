// Sorts an employee's wages into risk classes.
import time { Date }
import ./ledger { Basis, Line, Part, cents, cents_charged, cents_excluded, cents_in_class }
import ./money { Amount, Money }
import ./period { Period }
import ./policy { Code, Policy }
import ./wage { Hours, Wage }

pub type Classes = Set<Code> where it.size >= 1, "can't be empty"

pub data TimeRecord { date: Date, class: Code, hours: Hours }

pub data Employee {
  name: Text,
  classes: Classes,  // Every kind of work that they do.
  wages: List<Wage>,
  time_records: List<TimeRecord> = [],
}

// The hours recorded in a class, on the days of the pay period that are inside the policy.
pub spec fn Employee.hours_inside(self, class: Str, wage: Wage, policy_period: Period) -> Int {
  @time_records.sum(record => {
    day = record.date.day_number()
    is_inside = wage.period.has(day) and policy_period.has(day)
    if is_inside and record.class == class { record.hours.units } else { 0 }
  })
}

// The hours recorded in any class, on the other days of the pay period.
pub spec fn Employee.hours_outside(self, wage: Wage, policy_period: Period) -> Int {
  @time_records.sum(record => {
    day = record.date.day_number()
    if wage.period.has(day) and not policy_period.has(day) { record.hours.units } else { 0 }
  })
}

// The pay period's records add up to the hours paid, and are all in the employee's own classes.
pub spec fn Employee.records_match(self, wage: Wage, paid: Hours) -> Bool {
  paid > 0
    and @time_records.all(record => @classes.has(record.class))
    and paid.units == @time_records.sum(record => {
      if wage.period.has(record.date.day_number()) { record.hours.units } else { 0 }
    })
}

// The class has less than a cent more than its hours inside the policy earned, if each hour paid
// earned an equal share of all that isn't an overtime premium.
pub spec fn Employee.supports(
  self,
  class: Str,
  wage: Wage,
  policy_period: Period,
  parts: [Part],
) -> Bool {
  shared = cents(parts) - cents_excluded(parts, :overtime_premium)
  wage.hours is some(paid)
    and paid > 0
    and (cents_in_class(parts, class) - 1) * paid.units
      < shared * @hours_inside(class, wage, policy_period)
}

pub spec fn Employee.has_no_higher_rate(self, class: Str, policy: Policy) -> Bool {
  every other in @classes {
    policy.classes.get(other) is some(theirs)
      and policy.classes.get(class) is some(ours)
      and theirs.rate <= ours.rate
  }
}

// Returns their classes from the lowest rate to the highest. Ties are settled by the minimum and
// then the code, so that the order in which classes were listed never matters.
pub fn Employee.ranked_classes(self, policy: Policy) -> List<Code> {
  require every code in @classes { policy.classes.has(code) }
  claim is_permutation(result, @classes.keys())
  claim @has_no_higher_rate(result[result.size - 1], policy)

  @classes.keys().sorted_by(code => (policy.class(code).rate, policy.class(code).minimum, code[..]))
}

pub fn Employee.lines(self, policy: Policy) -> List<Line> {
  claim if succeeds {
    result.sum(line => line.pay.units) == @wages.sum(wage => wage.cents())
  }

  var lines = List<Line>()
  for wage in @wages { lines.push(@place(wage, policy)) }
  lines
}

// Takes out the overtime premium and the days outside the policy, and sorts the rest into classes.
pub fn Employee.place(self, wage: Wage, policy: Policy) -> Line {
  claim if succeeds { result.pay.units == wage.cents() }

  // The ordinary pay for overtime hours is never excluded as a premium.
  claim if succeeds {
    wage.cents() - cents_excluded(result.parts, :overtime_premium)
      == if policy.excludes_overtime_premium { wage.ordinary_cents() } else { wage.cents() }
  }

  // Pay is only in their own classes, and below their highest rate only as far as records dated
  // inside the policy support it.
  claim if succeeds {
    every class: Text {
      if cents_in_class(result.parts, class) > 0 {
        @classes.has(class)
          and (@has_no_higher_rate(class, policy) or @supports(class, wage, policy.period, result.parts))
      }
    }
  }

  // If the records match the hours paid, the charge is within a cent of what the hours inside the
  // policy earned.
  claim if succeeds and wage.hours is some(paid) and @records_match(wage, paid) {
    shared = wage.cents() - cents_excluded(result.parts, :overtime_premium)
    inside = paid.units - @hours_outside(wage, policy.period)
    (cents_charged(result.parts) * paid.units - shared * inside).abs() < paid.units
  }

  // Whatever the records show, a pay period inside the policy is charged but for that premium.
  claim if succeeds and policy.period.first <= wage.period.first
    and wage.period.last <= policy.period.last {
    cents_charged(result.parts) == wage.cents() - cents_excluded(result.parts, :overtime_premium)
  }

  earnings = wage.earnings()
  premium: Amount = if policy.excludes_overtime_premium { earnings.overtime_premium } else { 0 }
  counted: Amount = earnings.gross - premium
  var parts = List<Part>(), inside: Amount = 0
  if wage.period.overlap(policy.period) is some(worked) {
    inside = money.share(counted, worked.days(), wage.period.days(), :down)
    parts = @classify(inside, wage, worked, @ranked_classes(policy))
  }

  parts.push(ledger.excluded(premium, :overtime_premium))
  parts.push(ledger.excluded(counted - inside, :outside_policy))
  Line(@name, none, wage.period, earnings.gross, parts)
}

// Splits pay by the hours recorded in each class. What the records don't account for goes to the
// highest-rated class, which is the last of `ranked`.
fn Employee.classify(self, pay: Amount, wage: Wage, worked: Period, ranked: [Code]) -> List<Part> {
  proved require ranked.size >= 1,
    every i in 0..ranked.size {
      every j in 0..i { ranked[j] != ranked[i] }
    }

  claim cents(result) == pay.units and cents_charged(result) == pay.units
  claim cents_excluded(result, :overtime_premium) == 0
  claim every class: Text {
    if cents_in_class(result, class) > 0 {
      ranked.has(class)
        and (class == ranked[ranked.size - 1] or @supports(class, wage, wage.period, result))
    }
  }

  highest = ranked[ranked.size - 1]
  if ranked.size == 1 { return [ledger.charged(pay, highest, :only_class, [worked])] }

  // Records only support a split when they can be held against the hours that were paid for.
  paid = wage.hours else 0
  if paid == 0 {
    return [ledger.charged(pay, highest, :unrecorded_hours, [worked])]
  }

  records = @time_records.filter(record => wage.period.has(record.date.day_number()))
  hours = ranked.map(class => hours_in(records, class))
  unrecorded = paid.units - hours.sum()
  if unrecorded < 0 {
    return [ledger.charged(pay, highest, :conflicting_records, [worked])]
  }

  weights = hours + [unrecorded]
  shares = Money(pay).split_by_weights(weights) else panic("some hours were paid")
  var parts = List<Part>()
  for i, class in ranked {
    invariant cents(parts) == shares[..i].sum(share => share.units)
    invariant cents_charged(parts) == cents(parts) and cents_excluded(parts, :overtime_premium) == 0
    invariant every j in 0..ranked.size {
      cents_in_class(parts, ranked[j]) == if j < i { shares[j].units } else { 0 }
    }

    invariant every other: Text { ranked.has(other) or cents_in_class(parts, other) == 0 }

    parts.push(ledger.charged(shares[i], class, :time_records, [worked]))
  }

  prove every j in 0..ranked.size { weights[j] == @hours_inside(ranked[j], wage, wage.period) }
  prove every j in 0..ranked.size { (shares[j].units - 1) * paid.units < pay.units * weights[j] }
  parts.push(ledger.charged(shares[ranked.size], highest, :unrecorded_hours, [worked]))
  parts
}

// In hundredths of an hour.
fn hours_in(records: [TimeRecord], class: Str) -> Int {
  records.sum(record => if record.class == class { record.hours.units } else { 0 })
}
