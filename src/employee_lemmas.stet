// Facts that the proofs about wages rely on.
part of employee

// Adding up the hours class by class counts each record once.
proof fn classes_add_up(records: [TimeRecord], classes: [Code]) {
  require are_distinct(classes)
  decreases classes.size
  claim classes.sum(class => records.sum(record => if record.class == class {
    record.hours.units
  } else {
    0
  })) == records.sum(record => if classes.has(record.class) { record.hours.units } else { 0 })

  if classes.size > 0 { classes_add_up(records, classes[..classes.size - 1]) }
}

// `outside` and `unrecorded` are the shares of the pay for those hours, each right to within a
// cent.
proof fn rounding_adds_up(
  employee: Employee,
  wage: Wage,
  worked: Period,
  pay: Int,
  outside: Int,
  unrecorded: Int,
) {
  spec paid = (wage.hours else 0).units
  spec days = wage.period.days()
  spec days_inside = wage.period.days_in(worked)
  spec outside_error = outside * paid - pay * employee.hours_outside(wage, worked)
  spec unrecorded_error = unrecorded * paid - pay * (paid - employee.hours_recorded(wage))
  spec charged = unrecorded * days_inside / days

  require unrecorded >= 0, outside_error.abs() < paid, unrecorded_error.abs() < paid

  claim employee.is_pay_inside(pay - outside - unrecorded + charged, pay, wage, worked)

  // Each of the three roundings moves the charge by no more than a cent.
  prove (outside_error * days).abs() < paid * days
  prove (unrecorded_error * (days - days_inside)).abs() <= paid * days

  // The third is that of the calendar share, which is rounded down.
  prove 0 <= (unrecorded * days_inside - charged * days) * paid < paid * days
}

// Listing other pay never changes where a wage goes.
pub proof fn other_pay_moves_no_wage(employee: Employee, wage: Wage, policy: Policy) {
  claim if employee.place(wage, policy) returns line
      and Employee { ..employee, other_pay: [] }.place(wage, policy) returns alone {
    line == alone
  }
}
