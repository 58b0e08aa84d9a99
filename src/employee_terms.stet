// The terms in which the claims about wages are written. None of this runs.
part of employee

// The hours recorded in a class, on the days of the pay period that are inside the policy.
pub spec fn Employee.hours_inside(self, class: Str, wage: Wage, policy_period: Period) -> Int {
  @time_records.sum(record => {
    day = record.date.day_number()
    is_inside = wage.period.has(day) and policy_period.has(day)
    if is_inside and record.class == class { record.hours.units } else { 0 }
  })
}

// The hours recorded in any class, on the other days of the pay period.
pub spec fn Employee.hours_outside(self, wage: Wage, policy_period: Period) -> Int {
  @time_records.sum(record => {
    day = record.date.day_number()
    if wage.period.has(day) and not policy_period.has(day) { record.hours.units } else { 0 }
  })
}

// The hours recorded in any class, on any day of the pay period.
pub spec fn Employee.hours_recorded(self, wage: Wage) -> Int {
  @time_records.sum(record => {
    if wage.period.has(record.date.day_number()) { record.hours.units } else { 0 }
  })
}

pub spec fn Employee.records_are_in_own_classes(self) -> Bool {
  @time_records.all(record => @classes.has(record.class))
}

// The pay period's records are for no more than the hours paid.
pub spec fn Employee.records_fit(self, wage: Wage, paid: Hours) -> Bool {
  paid > 0 and @records_are_in_own_classes() and @hours_recorded(wage) <= paid.units
}

// They add up to just the hours paid.
pub spec fn Employee.records_match(self, wage: Wage, paid: Hours) -> Bool {
  @records_fit(wage, paid) and @hours_recorded(wage) == paid.units
}

// There are no hours recorded, or they can't be held against the hours paid.
pub spec fn Employee.records_support_nothing(self, wage: Wage) -> Bool {
  recorded = @hours_recorded(wage)
  @records_are_in_own_classes() and (recorded == 0 or recorded > (wage.hours else 0).units)
}

// `cents` is less than a cent above what `hours` earned, if each hour paid earned an equal share of
// `pay`. So it's nothing if there are no hours.
spec fn is_earned(cents: Int, hours: Int, pay: Int, wage: Wage) -> Bool {
  wage.hours is some(paid) and paid > 0 and (cents - 1) * paid.units < pay * hours
}

// `cents` is less than a cent below what `hours` earned.
spec fn is_all_that_was_earned(cents: Int, hours: Int, pay: Int, paid: Hours) -> Bool {
  opaque
  (cents + 1) * paid.units > pay * hours
}

// `cents` is less than three cents from what was earned inside the policy, since three shares are
// rounded. That's the hours recorded inside it, and its calendar share of those with no record.
spec fn Employee.is_pay_inside(self, cents: Int, pay: Int, wage: Wage, policy: Period) -> Bool {
  opaque
  paid = (wage.hours else 0).units
  recorded = @hours_recorded(wage)
  days = wage.period.days()
  inside = (recorded - @hours_outside(wage, policy)) * days
    + (paid - recorded) * wage.period.days_in(policy)
  (cents * paid * days - pay * inside).abs() < 3 * paid * days
}

pub spec fn Employee.has_no_higher_rate(self, class: Str, policy: Policy) -> Bool {
  every other in @classes {
    policy.classes.get(other) is some(theirs)
      and policy.classes.get(class) is some(ours)
      and theirs.rate <= ours.rate
  }
}
