// Facts that the proofs about wages rely on.
part of employee

// The claims count hours against the policy's period, and the code against the days of the pay
// period that are in it. Those come to the same.
proof fn hours_by_days_worked(employee: Employee, wage: Wage, policy: Period) {
  claim if wage.period.overlap(policy) is some(worked) {
    worked.days() == wage.period.days_in(policy)
      and employee.hours_outside(wage, worked) == employee.hours_outside(wage, policy)
      and every class: Text {
        employee.hours_inside(class, wage, worked) == employee.hours_inside(class, wage, policy)
      }
  } else {
    employee.hours_outside(wage, policy) == employee.hours_recorded(wage)
      and every class: Text { employee.hours_inside(class, wage, policy) == 0 }
  }
}

// Whatever the records of a pay period inside the policy show, they earned no more than all its
// pay.
proof fn all_is_earned_inside(
  employee: Employee,
  class: Str,
  pay: Int,
  wage: Wage,
  policy: Period,
) {
  require pay >= 0, wage.period.is_within(policy)
  claim employee.hours_outside(wage, policy) == 0
  claim if wage.hours is some(paid) and employee.records_fit(wage, paid) {
    employee.is_pay_inside(pay, pay, wage, policy)
      and is_all_that_was_earned(pay, employee.hours_inside(class, wage, policy), pay, paid)
  }
}

// With one class, a single charge for all that was earned inside the policy meets every claim.
proof fn one_amount_will_do(
  employee: Employee,
  class: Str,
  charge: Part,
  pay: Amount,
  wage: Wage,
  policy: Policy,
) {
  spec inside = charge.amount.units

  require employee.classes.size == 1, employee.classes.has(class)
  require employee.has_no_higher_rate(class, policy)
  require charge.placement is :charged(placed) and placed.class == class
  require if wage.period.is_within(policy.period) {
    inside == pay.units
  } else {
    employee.classify(pay, wage, policy) returns _
      and inside == cents(employee.classify(pay, wage, policy))
  }

  claim employee.are_charges_for([charge], pay.units, wage, policy)

  if wage.period.is_within(policy.period) {
    all_is_earned_inside(employee, class, pay.units, wage, policy.period)
  } else {
    prove cents_in_class(employee.classify(pay, wage, policy), class) <= inside
  }

  prove every other in employee.classes { other == class }
  prove if wage.hours is some(paid) and employee.records_fit(wage, paid) {
    hours = employee.hours_inside(class, wage, policy.period)
    employee.is_pay_inside(inside, pay.units, wage, policy.period)
      and is_all_that_was_earned(inside, hours, pay.units, paid)
  }
}

// Listing other pay never changes where a wage goes.
pub proof fn other_pay_moves_no_wage(employee: Employee, wage: Wage, policy: Policy) {
  claim if employee.place(wage, policy) returns line
      and Employee { ..employee, other_pay: [] }.place(wage, policy) returns alone {
    line == alone
  }
}
