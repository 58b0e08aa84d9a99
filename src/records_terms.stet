// The terms in which the claims about records and their ledger are written. None of this runs.
part of records

pub spec fn Records.cents(self) -> Int {
  @employees.sum(employee => employee.cents()) + @subcontractors.sum(
    subcontractor => subcontractor.invoices.sum(invoice => invoice.amount.units)
  )
}

// Where a payee's lines begin, in a ledger that has the employees' and then the subcontractors'.
pub spec fn Records.lines_before_employee(self, index: Int) -> Int {
  @employees[..index].sum(employee => employee.line_count())
}

pub spec fn Records.lines_before_subcontractor(self, index: Int) -> Int {
  @lines_before_employee(@employees.size)
    + @subcontractors[..index].sum(subcontractor => subcontractor.invoices.size)
}

// Every class has a rate, and no time record could support the wrong class or two payments.
pub spec fn is_sound(employee: Employee, policy: Policy) -> Bool {
  (every code in employee.classes { policy.classes.has(code) })
    and employee.records_are_in_own_classes()
    and are_apart(employee.wages.map(wage => wage.period))
}

spec fn are_apart(periods: [Period]) -> Bool {
  every j in 0..periods.size {
    every i in 0..j { periods[i].days_in(periods[j]) == 0 }
  }
}
