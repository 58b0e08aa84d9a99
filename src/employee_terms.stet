// The terms in which the claims about wages are written. None of this runs.
part of employee

// These three are timesheet_terms.stet's, for the employee's own records.
pub spec fn Employee.hours_inside(self, class: Str, wage: Wage, policy_period: Period) -> Int {
  timesheet.hours_inside(@time_records, class, wage.period, policy_period)
}

pub spec fn Employee.hours_outside(self, wage: Wage, policy_period: Period) -> Int {
  timesheet.hours_outside(@time_records, wage.period, policy_period)
}

pub spec fn Employee.hours_recorded(self, wage: Wage) -> Int {
  timesheet.hours_recorded(@time_records, wage.period)
}

pub spec fn Employee.records_are_in_own_classes(self) -> Bool {
  @time_records.all(record => @classes.has(record.class))
}

// The pay period's records are for no more than the hours paid.
pub spec fn Employee.records_fit(self, wage: Wage, paid: Hours) -> Bool {
  paid > 0 and @records_are_in_own_classes() and @hours_recorded(wage) <= paid.units
}

// They add up to just the hours paid.
pub spec fn Employee.records_match(self, wage: Wage, paid: Hours) -> Bool {
  @records_fit(wage, paid) and @hours_recorded(wage) == paid.units
}

// There are no hours recorded, or they can't be held against the hours paid.
pub spec fn Employee.records_support_nothing(self, wage: Wage) -> Bool {
  recorded = @hours_recorded(wage)
  @records_are_in_own_classes() and (recorded == 0 or recorded > (wage.hours else 0).units)
}

// `cents` is less than three cents from what was earned inside the policy.
spec fn Employee.is_pay_inside(self, cents: Int, pay: Int, wage: Wage, policy: Period) -> Bool {
  timesheet.is_near_pay_inside(
    cents,
    pay,
    (wage.hours else 0).units,
    @hours_recorded(wage),
    @hours_outside(wage, policy),
    wage.period.days(),
    wage.period.days_in(policy),
  )
}

pub spec fn Employee.has_no_higher_rate(self, class: Str, policy: Policy) -> Bool {
  every other in @classes {
    policy.classes.get(other) is some(theirs)
      and policy.classes.get(class) is some(ours)
      and theirs.rate <= ours.rate
  }
}

// All that `Employee.place` claims of the charges for a wage, which its helpers pass on. `pay` is
// what's left once any overtime premium is out.
spec fn Employee.are_charges_for(
  self,
  parts: [Part],
  pay: Int,
  wage: Wage,
  policy: Policy,
) -> Bool {
  charge = cents(parts)
  days_inside = wage.period.days_in(policy.period)
  cents_charged(parts) == charge
    and charge <= pay
    and (every reason: Reason { cents_excluded(parts, reason) == 0 })
    and (every class: Text {
      if cents_in_class(parts, class) > 0 {
        @classes.has(class)
          and (@has_no_higher_rate(class, policy)
            or is_earned(
              cents_in_class(parts, class),
              @hours_inside(class, wage, policy.period),
              pay,
              wage.hours,
            ))
      }
    })
    and (if wage.hours is some(paid) and @records_fit(wage, paid) {
      @is_pay_inside(charge, pay, wage, policy.period) and every class in @classes {
        hours = @hours_inside(class, wage, policy.period)
        is_all_that_was_earned(cents_in_class(parts, class), hours, pay, paid)
      }
    })
    and (if wage.hours is some(paid) and @records_match(wage, paid) {
      inside = paid.units - @hours_outside(wage, policy.period)
      (charge * paid.units - pay * inside).abs() < paid.units
    })
    and (if @records_support_nothing(wage) {
      charge == pay * days_inside / wage.period.days() and every class: Text {
        if cents_in_class(parts, class) > 0 { @has_no_higher_rate(class, policy) }
      }
    })
    and (if days_inside == 0 { charge == 0 })
    and (if days_inside == wage.period.days() { charge == pay })
}
