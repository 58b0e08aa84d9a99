// The terms in which the claims about hours are written, and a fact that they rely on. None of this
// runs. Hours are in hundredths.
part of timesheet

// The hours recorded in a class, on the days of the pay period that are inside the policy.
pub spec fn hours_inside(records: [TimeRecord], class: Str, period: Period, policy: Period) -> Int {
  records.sum(record => {
    day = record.date.day_number()
    is_inside = period.has(day) and policy.has(day)
    if is_inside and record.class == class { record.hours.units } else { 0 }
  })
}

// The hours recorded in any class, on the other days of the pay period.
pub spec fn hours_outside(records: [TimeRecord], period: Period, policy: Period) -> Int {
  records.sum(record => {
    day = record.date.day_number()
    if period.has(day) and not policy.has(day) { record.hours.units } else { 0 }
  })
}

// The hours recorded in any class, on any day of the pay period.
pub spec fn hours_recorded(records: [TimeRecord], period: Period) -> Int {
  records.sum(record => if period.has(record.date.day_number()) { record.hours.units } else { 0 })
}

pub spec fn Timesheet.recorded_units(self) -> Int {
  @inside.sum(hours => hours.units) + @outside.units
}

// `cents` is less than a cent from what `hours` earned, out of all those `paid`.
spec fn is_share(cents: Int, pay: Int, hours: Int, paid: Int) -> Bool {
  opaque
  cents >= 0 and (cents * paid - pay * hours).abs() < paid and if hours == 0 { cents == 0 }
}

// `cents` is less than a cent above what `hours` earned, if each hour paid earned an equal share of
// `pay`. So it's nothing if there are no hours.
pub spec fn is_earned(cents: Int, hours: Int, pay: Int, hours_paid: Hours?) -> Bool {
  opaque
  hours_paid is some(paid) and paid > 0 and (cents - 1) * paid.units < pay * hours
}

// `cents` is less than a cent below what `hours` earned.
pub spec fn is_all_that_was_earned(cents: Int, hours: Int, pay: Int, paid: Hours) -> Bool {
  opaque
  (cents + 1) * paid.units > pay * hours
}

// `cents` is less than three cents from what was earned inside the policy, since three shares are
// rounded. That's the hours recorded inside it, and its calendar share of those with no record.
pub spec fn is_near_pay_inside(
  cents: Int,
  pay: Int,
  paid: Int,
  recorded: Int,
  outside: Int,
  days: Int,
  days_inside: Int,
) -> Bool {
  opaque
  inside = (recorded - outside) * days + (paid - recorded) * days_inside
  (cents * paid * days - pay * inside).abs() < 3 * paid * days
}

spec fn Timesheet.is_near_pay_inside(self, cents: Int, pay: Int) -> Bool {
  paid = (@paid else 0).units
  is_near_pay_inside(
    cents,
    pay,
    paid,
    @recorded_units(),
    @outside.units,
    @period.days(),
    @worked.days(),
  )
}

// `outside` and `unrecorded` are the shares of the pay for those hours, each right to within a
// cent.
proof fn rounding_adds_up(sheet: Timesheet, pay: Int, outside: Int, unrecorded: Int) {
  spec paid = (sheet.paid else 0).units
  spec days = sheet.period.days()
  spec days_inside = sheet.worked.days()
  spec outside_error = outside * paid - pay * sheet.outside.units
  spec unrecorded_error = unrecorded * paid - pay * (paid - sheet.recorded_units())
  spec charged = unrecorded * days_inside / days
  spec are_right = unrecorded >= 0 and outside_error.abs() < paid and unrecorded_error.abs() < paid

  claim if are_right {
    sheet.is_near_pay_inside(pay - outside - unrecorded + charged, pay)
  }

  if are_right {
    // Each of the three roundings moves the charge by no more than a cent.
    prove (outside_error * days).abs() < paid * days
    prove (unrecorded_error * (days - days_inside)).abs() <= paid * days

    // The third is that of the calendar share, which is rounded down.
    prove 0 <= (unrecorded * days_inside - charged * days) * paid < paid * days
  }
}
