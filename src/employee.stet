// Sorts an employee's wages and other pay into risk classes.
part employee_terms, employee_lemmas

import ./ledger { Line, Part, Reason, cents, cents_charged, cents_excluded, cents_in_class }
import ./money { Amount }
import ./other_pay { OtherPay }
import ./period { Period }
import ./policy { Code, Policy }
import ./ranking { Ranking }
import ./timesheet { TimeRecord, Timesheet, is_all_that_was_earned, is_earned }
import ./wage { Hours, Wage }

pub type Classes = Set<Code> where it.size >= 1, "can't be empty"

pub data Employee {
  name: Text,
  classes: Classes,  // Every kind of work that they do.
  wages: List<Wage>,
  time_records: List<TimeRecord> = [],
  other_pay: List<OtherPay> = [],
}

// They have a line in the ledger for each wage, and then for each payment of other pay.
pub fn Employee.line_count(self) -> Int { @wages.size + @other_pay.size }

internal fn Employee.ranked_classes(self, policy: Policy) -> Ranking {
  require every code in @classes { policy.classes.has(code) }
  claim is_permutation(result.classes, @classes.keys())
  claim @has_no_higher_rate(result.highest(), policy)

  Ranking(@classes, policy)
}

// From `start` on, the ledger has each of their wages as `place` placed it.
pub spec fn Employee.has_wages_at(self, lines: [Line], start: Int, policy: Policy) -> Bool {
  every i, wage in @wages {
    @place(wage, policy) returns line and lines.get(start + i) == line
  }
}

// From `start` on, it has each payment of other pay, placed by the wages that it could follow.
pub spec fn Employee.has_other_pay_at(self, lines: [Line], start: Int, policy: Policy) -> Bool {
  every i, payment in @other_pay {
    @wage_lines(policy.charging_all_overtime()) returns wages
      and (every code in @classes { policy.classes.has(code) })
      and payment.place(@name, @ranked_classes(policy), wages, policy.period) returns line
      and lines.get(start + i) == line
  }
}

pub spec fn Employee.is_placed_at(self, lines: [Line], start: Int, policy: Policy) -> Bool {
  @has_wages_at(lines, start, policy) and @has_other_pay_at(lines, start + @wages.size, policy)
}

pub spec fn Employee.cents(self) -> Int {
  @wages.sum(wage => wage.cents()) + @other_pay.sum(payment => payment.amount.units)
}

internal fn Employee.lines(self, policy: Policy) -> List<Line> {
  claim if succeeds { result.sum(line => line.pay.units) == @cents() }
  claim if succeeds {
    result.size == @line_count() and @is_placed_at(result, 0, policy)
  }

  claim if succeeds {
    every class: Text {
      @classes.has(class) or ledger.class_total(result, class) == 0
    }
  }

  lines = @wage_lines(policy)
  if @other_pay.is_empty() { return lines }
  lines + @other_pay_lines(@wage_lines(policy.charging_all_overtime()), policy)
}

// `wages` are all that their other pay could follow.
fn Employee.other_pay_lines(self, wages: [Line], policy: Policy) -> List<Line> {
  claim if succeeds {
    result.sum(line => line.pay.units) == @other_pay.sum(payment => payment.amount.units)
  }

  claim if succeeds {
    result.size == @other_pay.size and every i, payment in @other_pay {
      payment.place(@name, @ranked_classes(policy), wages, policy.period) returns line
        and result[i] == line
    }
  }

  claim if succeeds {
    every class: Text {
      @classes.has(class) or ledger.class_total(result, class) == 0
    }
  }

  ranked = @ranked_classes(policy)
  var lines = List<Line>()
  for payment in @other_pay {
    lines.push(payment.place(@name, ranked, wages, policy.period))
  }

  lines
}

fn Employee.wage_lines(self, policy: Policy) -> List<Line> {
  claim if succeeds {
    result.sum(line => line.pay.units) == @wages.sum(wage => wage.cents())
  }

  claim if succeeds {
    result.size == @wages.size and @has_wages_at(result, 0, policy)
  }

  claim if succeeds {
    every class: Text {
      @classes.has(class) or ledger.class_total(result, class) == 0
    }
  }

  var lines = List<Line>()
  for wage in @wages { lines.push(@place(wage, policy)) }
  lines
}

// Takes out the overtime premium, and charges as much of the rest as was earned inside the policy.
// Recorded hours decide how much that is, and calendar days do for pay that no record supports.
internal fn Employee.place(self, wage: Wage, policy: Policy) -> Line {
  spec shared = if policy.excludes_overtime_premium { wage.ordinary_cents() } else { wage.cents() }
  spec days_inside = wage.period.days_in(policy.period)

  claim if succeeds { result.pay.units == wage.cents() }

  // The ordinary pay for overtime hours is never excluded as a premium.
  claim if succeeds {
    wage.cents() - cents_excluded(result.parts, :overtime_premium) == shared
  }

  // Pay is only in their own classes, and below their highest rate only as far as records dated
  // inside the policy support it.
  claim if succeeds {
    every class: Text {
      if cents_in_class(result.parts, class) > 0 {
        @classes.has(class)
          and (@has_no_higher_rate(class, policy)
            or is_earned(
              cents_in_class(result.parts, class),
              @hours_inside(class, wage, policy.period),
              shared,
              wage.hours,
            ))
      }
    }
  }

  // Time records do earn the lower rate: each class gets what its hours inside the policy earned.
  claim if succeeds and wage.hours is some(paid) and @records_fit(wage, paid) {
    every class in @classes {
      hours = @hours_inside(class, wage, policy.period)
      is_all_that_was_earned(cents_in_class(result.parts, class), hours, shared, paid)
    }
  }

  // If the records match the hours paid, the charge is within a cent of what the hours inside the
  // policy earned.
  claim if succeeds and wage.hours is some(paid) and @records_match(wage, paid) {
    inside = paid.units - @hours_outside(wage, policy.period)
    (cents_charged(result.parts) * paid.units - shared * inside).abs() < paid.units
  }

  // If they're for fewer hours, the pay for the rest is shared by calendar days.
  claim if succeeds and wage.hours is some(paid) and @records_fit(wage, paid) {
    @is_pay_inside(cents_charged(result.parts), shared, wage, policy.period)
  }

  // If they support nothing, all of the pay is shared by days, and charged at the highest rate.
  claim if succeeds and @records_support_nothing(wage) {
    cents_charged(result.parts) == shared * days_inside / wage.period.days() and every class: Text {
      if cents_in_class(result.parts, class) > 0 { @has_no_higher_rate(class, policy) }
    }
  }

  // Whatever the records show, a pay period that's wholly outside the policy costs nothing.
  claim if succeeds and days_inside == 0 { cents_charged(result.parts) == 0 }

  // What isn't charged is excluded as outside the policy, and for no other reason.
  claim if succeeds {
    cents_excluded(result.parts, :outside_policy) == shared - cents_charged(result.parts)
  }

  // Whatever the records show, a pay period inside the policy is charged but for that premium.
  claim if succeeds
      and policy.period.first <= wage.period.first
      and wage.period.last <= policy.period.last {
    cents_charged(result.parts) == shared
  }

  earnings = wage.earnings_under(policy)
  charges = if @classes.size == 1 {
    @charge_only_class(earnings.counted(), wage, policy)
  } else {
    @classify(earnings.counted(), wage, policy)
  }

  earnings.line(@name, wage.period, charges)
}

// Returns the parts of `pay` that were earned inside the policy, each in its class.
fn Employee.classify(self, pay: Amount, wage: Wage, policy: Policy) -> List<Part> {
  claim @are_charges_for(result, pay.units, wage, policy)

  proof hours_by_days_worked(self, wage, policy.period)
  worked = wage.period.overlap(policy.period) else return []
  ranked = @ranked_classes(policy)
  sheet = Timesheet(wage, worked, @time_records, ranked)
  prove every class: Text { @classes.has(class) == ranked.classes.has(class) }
  prove if @records_are_in_own_classes() { sheet.recorded_units() == @hours_recorded(wage) }
  sheet.classify(pay, ranked)
}

// With one class, time records only say how much was inside the policy, and so aren't read for a
// pay period that's wholly inside. The ledger shows that much as one amount.
fn Employee.charge_only_class(self, pay: Amount, wage: Wage, policy: Policy) -> List<Part> {
  proved require @classes.size == 1
  claim @are_charges_for(result, pay.units, wage, policy)

  proof hours_by_days_worked(self, wage, policy.period)
  worked = wage.period.overlap(policy.period) else return []
  class = @ranked_classes(policy).highest()
  inside = if worked == wage.period { pay } else { ledger.total(@classify(pay, wage, policy)) }
  charge = ledger.charged(inside, class, :only_class, [worked])
  proof one_amount_will_do(self, class, charge, pay, wage, policy)
  [charge]
}
