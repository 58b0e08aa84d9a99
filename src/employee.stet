// Sorts an employee's wages and other pay into risk classes.
part employee_terms, employee_lemmas

import time { Date }
import ./ledger { Basis, Line, Part, cents, cents_charged, cents_excluded, cents_in_class }
import ./money { Amount, Money }
import ./other_pay { OtherPay }
import ./period { Period }
import ./policy { Code, Policy }
import ./ranking { Ranking, are_distinct }
import ./wage { Hours, Wage }

pub type Classes = Set<Code> where it.size >= 1, "can't be empty"

pub data TimeRecord { date: Date, class: Code, hours: Hours }

pub data Employee {
  name: Text,
  classes: Classes,  // Every kind of work that they do.
  wages: List<Wage>,
  time_records: List<TimeRecord> = [],
  other_pay: List<OtherPay> = [],
}

// They have a line in the ledger for each wage, and then for each payment of other pay.
pub fn Employee.line_count(self) -> Int { @wages.size + @other_pay.size }

internal fn Employee.ranked_classes(self, policy: Policy) -> Ranking {
  require every code in @classes { policy.classes.has(code) }
  claim is_permutation(result.classes, @classes.keys())
  claim @has_no_higher_rate(result.highest(), policy)

  Ranking(@classes, policy)
}

// From `start` on, the ledger has each of their wages as `place` placed it.
pub spec fn Employee.has_wages_at(self, lines: [Line], start: Int, policy: Policy) -> Bool {
  every i, wage in @wages {
    @place(wage, policy) returns line and lines.get(start + i) == line
  }
}

// From `start` on, it has each payment of other pay, placed by the wages that it could follow.
pub spec fn Employee.has_other_pay_at(self, lines: [Line], start: Int, policy: Policy) -> Bool {
  every i, payment in @other_pay {
    @wage_lines(policy.charging_all_overtime()) returns wages
      and (every code in @classes { policy.classes.has(code) })
      and payment.place(@name, @ranked_classes(policy), wages, policy.period) returns line
      and lines.get(start + i) == line
  }
}

pub spec fn Employee.is_placed_at(self, lines: [Line], start: Int, policy: Policy) -> Bool {
  @has_wages_at(lines, start, policy) and @has_other_pay_at(lines, start + @wages.size, policy)
}

pub spec fn Employee.cents(self) -> Int {
  @wages.sum(wage => wage.cents()) + @other_pay.sum(payment => payment.amount.units)
}

internal fn Employee.lines(self, policy: Policy) -> List<Line> {
  claim if succeeds { result.sum(line => line.pay.units) == @cents() }
  claim if succeeds {
    result.size == @line_count() and @is_placed_at(result, 0, policy)
  }

  claim if succeeds {
    every class: Text {
      @classes.has(class) or ledger.class_total(result, class) == 0
    }
  }

  lines = @wage_lines(policy)
  if @other_pay.is_empty() { return lines }
  lines + @other_pay_lines(@wage_lines(policy.charging_all_overtime()), policy)
}

// `wages` are all that their other pay could follow.
internal fn Employee.other_pay_lines(self, wages: [Line], policy: Policy) -> List<Line> {
  claim if succeeds {
    result.sum(line => line.pay.units) == @other_pay.sum(payment => payment.amount.units)
  }

  claim if succeeds {
    result.size == @other_pay.size and every i, payment in @other_pay {
      payment.place(@name, @ranked_classes(policy), wages, policy.period) returns line
        and result[i] == line
    }
  }

  claim if succeeds {
    every class: Text {
      @classes.has(class) or ledger.class_total(result, class) == 0
    }
  }

  ranked = @ranked_classes(policy)
  var lines = List<Line>()
  for payment in @other_pay {
    lines.push(payment.place(@name, ranked, wages, policy.period))
  }

  lines
}

fn Employee.wage_lines(self, policy: Policy) -> List<Line> {
  claim if succeeds {
    result.sum(line => line.pay.units) == @wages.sum(wage => wage.cents())
  }

  claim if succeeds {
    result.size == @wages.size and @has_wages_at(result, 0, policy)
  }

  claim if succeeds {
    every class: Text {
      @classes.has(class) or ledger.class_total(result, class) == 0
    }
  }

  var lines = List<Line>()
  for wage in @wages { lines.push(@place(wage, policy)) }
  lines
}

// Takes out the overtime premium and the days outside the policy, and sorts the rest into classes.
internal fn Employee.place(self, wage: Wage, policy: Policy) -> Line {
  spec shared = if policy.excludes_overtime_premium { wage.ordinary_cents() } else { wage.cents() }
  spec days_inside = wage.period.days_in(policy.period)

  claim if succeeds { result.pay.units == wage.cents() }

  // The ordinary pay for overtime hours is never excluded as a premium.
  claim if succeeds {
    wage.cents() - cents_excluded(result.parts, :overtime_premium) == shared
  }

  // Pay is only in their own classes, and below their highest rate only as far as records dated
  // inside the policy support it.
  claim if succeeds {
    every class: Text {
      if cents_in_class(result.parts, class) > 0 {
        @classes.has(class)
          and (@has_no_higher_rate(class, policy)
            or is_earned(
              cents_in_class(result.parts, class),
              @hours_inside(class, wage, policy.period),
              shared,
              wage,
            ))
      }
    }
  }

  // Time records do earn the lower rate: each class gets what its hours inside the policy earned.
  claim if succeeds and wage.hours is some(paid) and @records_fit(wage, paid) {
    every class in @classes {
      hours = @hours_inside(class, wage, policy.period)
      is_all_that_was_earned(cents_in_class(result.parts, class), hours, shared, paid)
    }
  }

  // If the records match the hours paid, the charge is within a cent of what the hours inside the
  // policy earned.
  claim if succeeds and wage.hours is some(paid) and @records_match(wage, paid) {
    inside = paid.units - @hours_outside(wage, policy.period)
    (cents_charged(result.parts) * paid.units - shared * inside).abs() < paid.units
  }

  // If they're for fewer hours, the pay for the rest is shared by calendar days.
  claim if succeeds and wage.hours is some(paid) and @records_fit(wage, paid) {
    @is_pay_inside(cents_charged(result.parts), shared, wage, policy.period)
  }

  // If they support nothing, all of the pay is shared by days, and charged at the highest rate.
  claim if succeeds and @records_support_nothing(wage) {
    cents_charged(result.parts) == shared * days_inside / wage.period.days() and every class: Text {
      if cents_in_class(result.parts, class) > 0 { @has_no_higher_rate(class, policy) }
    }
  }

  // Whatever the records show, a pay period that's wholly outside the policy costs nothing.
  claim if succeeds and days_inside == 0 { cents_charged(result.parts) == 0 }

  // What isn't charged is excluded as outside the policy, and for no other reason.
  claim if succeeds {
    cents_excluded(result.parts, :outside_policy) == shared - cents_charged(result.parts)
  }

  // Whatever the records show, a pay period inside the policy is charged but for that premium.
  claim if succeeds
      and policy.period.first <= wage.period.first
      and wage.period.last <= policy.period.last {
    cents_charged(result.parts) == shared
  }

  earnings = wage.earnings()
  premium: Amount = if policy.excludes_overtime_premium { earnings.overtime_premium } else { 0 }
  counted: Amount = earnings.gross - premium
  prove counted.units == shared
  var parts = List<Part>(), inside: Amount = 0
  if wage.period.overlap(policy.period) is some(worked) {
    prove @hours_outside(wage, worked) == @hours_outside(wage, policy.period)
    prove every class: Text {
      @hours_inside(class, wage, worked) == @hours_inside(class, wage, policy.period)
    }

    prove worked.days() == days_inside
    ranked = @ranked_classes(policy)
    prove every class in @classes { ranked.classes.has(class) }
    if ranked.classes.size == 1 and wage.period.is_within(policy.period) {
      prove @hours_inside(ranked.classes[0], wage, worked) <= @hours_recorded(wage)
      prove @hours_outside(wage, worked) == 0
      inside = counted  // Time records could make no difference.
    } else {
      parts = @classify(counted, wage, worked, ranked)
      inside = Amount.units(parts.sum(part => part.amount.units))
      prove cents_in_class(parts, ranked.classes[0]) <= inside.units
    }

    if ranked.classes.size == 1 {
      prove if wage.hours is some(paid) and @records_fit(wage, paid) {
        is_all_that_was_earned(
          inside.units,
          @hours_inside(ranked.classes[0], wage, worked),
          shared,
          paid,
        )
      }

      parts = [ledger.charged(inside, ranked.classes[0], :only_class, [worked])]
    }
  } else {
    prove every class: Text { @hours_inside(class, wage, policy.period) == 0 }
    prove @hours_outside(wage, policy.period) == @hours_recorded(wage)
  }

  prove if wage.hours is some(paid) and @records_fit(wage, paid) {
    every class in @classes {
      hours = @hours_inside(class, wage, policy.period)
      is_all_that_was_earned(cents_in_class(parts, class), hours, shared, paid)
    }
  }

  prove cents_charged(parts) == inside.units and cents_excluded(parts, :outside_policy) == 0
  prove if wage.hours is some(paid) and @records_fit(wage, paid) {
    @is_pay_inside(inside.units, shared, wage, policy.period)
  }

  prove if @records_support_nothing(wage) {
    inside.units == shared * days_inside / wage.period.days()
  }

  spec charges = parts
  parts.push(ledger.excluded(premium, :overtime_premium))
  parts.push(ledger.excluded(counted - inside, :outside_policy))
  prove every class: Text {
    cents_in_class(parts, class) == cents_in_class(charges, class)
  }

  Line(@name, none, none, wage.period, earnings.gross, parts)
}

// Returns the parts of the pay that were earned on the days `worked`, which are those inside the
// policy. Hours recorded on those days go to their class. What the records don't account for is
// shared by calendar days, and goes to the highest-rated class.
fn Employee.classify(self, pay: Amount, wage: Wage, worked: Period, ranked: Ranking) -> List<Part> {
  proved require every class in @classes { ranked.classes.has(class) }
  proved require worked.is_within(wage.period)

  claim cents_charged(result) == cents(result) and cents_excluded(result, :overtime_premium) == 0
  claim if worked == wage.period { cents(result) == pay.units }
  claim every class: Text {
    if cents_in_class(result, class) > 0 {
      ranked.classes.has(class)
        and (class == ranked.highest()
          or is_earned(
            cents_in_class(result, class),
            @hours_inside(class, wage, worked),
            pay.units,
            wage,
          ))
    }
  }

  claim if wage.hours is some(paid) and @records_fit(wage, paid) {
    every class in ranked.classes {
      hours = @hours_inside(class, wage, worked)
      is_all_that_was_earned(cents_in_class(result, class), hours, pay.units, paid)
    }
  }

  claim if wage.hours is some(paid) and @records_match(wage, paid) {
    inside = paid.units - @hours_outside(wage, worked)
    (cents(result) * paid.units - pay.units * inside).abs() < paid.units
  }

  claim if wage.hours is some(paid) and @records_fit(wage, paid) {
    @is_pay_inside(cents(result), pay.units, wage, worked)
  }

  claim if @records_support_nothing(wage) {
    cents(result) == pay.units * worked.days() / wage.period.days() and every class: Text {
      if cents_in_class(result, class) > 0 { class == ranked.highest() }
    }
  }

  highest = ranked.highest()

  // Records only support anything when they can be held against the hours that were paid for.
  paid = wage.hours else 0
  (hours, outside) = @recorded_hours(wage, worked, ranked.classes)
  unrecorded = paid.units - outside - hours.sum()
  prove if @records_are_in_own_classes() { unrecorded == paid.units - @hours_recorded(wage) }
  if unrecorded < 0 {
    basis: Basis = if wage.hours is none { :unstated_hours } else { :conflicting_records }
    return [by_days(pay, wage, worked, highest, basis)]
  }

  if paid == 0 {
    return [by_days(pay, wage, worked, highest, :unrecorded_hours)]
  }

  // In a tie, an odd cent goes to the earlier share.
  weights = [outside] + hours + [unrecorded]
  shares = Money(pay).split_by_weights(weights) else panic("some hours were paid")
  prove weights.sum() == paid.units
  prove (shares[0].units * paid.units - pay.units * outside).abs() < paid.units
  prove if outside == 0 { shares[0] == 0 }
  prove if unrecorded == 0 { shares[ranked.classes.size + 1] == 0 }
  prove (shares[ranked.classes.size + 1].units * paid.units - pay.units * unrecorded).abs()
    < paid.units
  prove if @records_support_nothing(wage) { unrecorded == paid.units and outside == 0 }
  prove if @records_support_nothing(wage) { shares[ranked.classes.size + 1] == pay }
  var parts = List<Part>()
  for i, class in ranked.classes {
    invariant cents(parts) == shares[1..i + 1].sum(share => share.units)
    invariant cents_charged(parts) == cents(parts) and cents_excluded(parts, :overtime_premium) == 0
    invariant every j in 0..ranked.classes.size {
      cents_in_class(parts, ranked.classes[j]) == if j < i { shares[j + 1].units } else { 0 }
    }

    invariant every other: Text {
      ranked.classes.has(other) or cents_in_class(parts, other) == 0
    }

    parts.push(ledger.charged(shares[i + 1], class, :time_records, [worked]))
  }

  prove every j in 0..ranked.classes.size {
    weights[j + 1] == @hours_inside(ranked.classes[j], wage, worked)
  }

  prove every j in 0..ranked.classes.size {
    (shares[j + 1].units - 1) * paid.units < pay.units * weights[j + 1]
  }

  prove every j in 0..ranked.classes.size {
    (shares[j + 1].units + 1) * paid.units > pay.units * weights[j + 1]
  }

  prove cents(parts) == pay.units - shares[0].units - shares[ranked.classes.size + 1].units
  prove if @records_support_nothing(wage) {
    every class: Text { cents_in_class(parts, class) == 0 }
  }

  parts.push(by_days(shares[ranked.classes.size + 1], wage, worked, highest, :unrecorded_hours))
  prove if @records_fit(wage, paid) { @is_pay_inside(cents(parts), pay.units, wage, worked) } by {
    rounding_adds_up(
      self,
      wage,
      worked,
      pay.units,
      shares[0].units,
      shares[ranked.classes.size + 1].units,
    )
  }

  parts
}

// Charges the share of the pay that the days `worked` are of the pay period, rounded down.
fn by_days(pay: Amount, wage: Wage, worked: Period, class: Str, basis: Basis) -> Part {
  claim result.amount <= pay
  claim if worked == wage.period { result.amount == pay }
  claim result.amount.units == pay.units * worked.days() / wage.period.days()

  inside = money.share(pay, worked.days(), wage.period.days(), :down)
  ledger.charged(inside, class, basis, [worked])
}

// Returns the hours recorded on the days `worked` in each of `classes`, and then all of those on
// the pay period's other days. They're in hundredths of an hour.
fn Employee.recorded_hours(self, wage: Wage, worked: Period, classes: [Code]) -> (List<Int>, Int) {
  proved require are_distinct(classes), every class in @classes { classes.has(class) }
  claim result.0.size == classes.size
  claim every i in 0..classes.size { result.0[i] == @hours_inside(classes[i], wage, worked) }
  claim result.1 == @hours_outside(wage, worked)
  claim if worked == wage.period { result.1 == 0 }
  claim if @records_are_in_own_classes() { result.0.sum() + result.1 == @hours_recorded(wage) }

  records = @time_records.filter(record => wage.period.has(record.date.day_number()))
  prove records.sum(record => record.hours.units) == @hours_recorded(wage)
  inside = records.filter(record => worked.has(record.date.day_number()))
  hours = classes.map(class => hours_in(inside, class))
  proof classes_add_up(inside, classes)
  prove hours.sum()
    == inside.sum(record => if classes.has(record.class) { record.hours.units } else { 0 })
  prove if @records_are_in_own_classes() {
    hours.sum() == inside.sum(record => record.hours.units)
  } by {
    prove every record in inside { classes.has(record.class) }
  }

  outside = records.sum(record => record.hours.units) - inside.sum(record => record.hours.units)
  (hours, outside)
}

fn hours_in(records: [TimeRecord], class: Str) -> Int {
  records.sum(record => if record.class == class { record.hours.units } else { 0 })
}
