// The library's entry point. It replaces an estimated premium with an audited one.
import json { Json }
import ./ledger { Line, Reason, cents_excluded, class_total }
import ./missing { Missing }
import ./money { Amount, TooLarge }
import ./policy { Policy }
import ./premium { Premium }
import ./records { InvalidRecords, Records }
import ./totals { Totals }

pub type Balance = extra_premium(Amount) | refund(Amount) | settled

pub data Audit is Json {
  balance: Balance,
  premium: Premium,
  missing: Missing,
  totals: Totals,
  ledger: List<Line>,  // Each employee's wages and other pay, and then each invoice, as given.
}

pub fn run(policy: Policy, records: Records) -> Audit fails InvalidRecords | TooLarge {
  // Only records that pass the checks are audited.
  claim if succeeds { records.check(policy) succeeds }

  // Listing a certificate again can't undo its cancellation.
  claim if succeeds {
    every subcontractor in records.subcontractors { subcontractor.keeps_cancellations() }
  }

  // The ledger has each payment to an employee and then each invoice, as it was placed, and nothing
  // else.
  claim if succeeds {
    result.ledger.size == records.lines_before_subcontractor(records.subcontractors.size)
  }

  claim if succeeds {
    every i, employee in records.employees {
      employee.is_placed_at(result.ledger, records.lines_before_employee(i), policy)
    }
  }

  claim if succeeds {
    every i, subcontractor in records.subcontractors {
      subcontractor.is_placed_at(result.ledger, records.lines_before_subcontractor(i), policy)
    }
  }

  // The totals are that ledger's.
  claim if succeeds {
    every class: Text {
      result.totals.in_class(class) == class_total(result.ledger, class)
    }
  }

  claim if succeeds {
    every reason: Reason {
      result.totals.excluded_for(reason)
        == result.ledger.sum(line => cents_excluded(line.parts, reason))
    }
  }

  // The premium rates those totals.
  claim if succeeds {
    result.premium == premium.rate(policy, result.totals.by_class)
  }

  // No pay escapes the premium by being in a class that the policy has no rate for.
  claim if succeeds {
    every class: Text {
      policy.classes.has(class) or result.totals.in_class(class) == 0
    }
  }

  // The totals account for all of the pay in the records.
  claim if succeeds { result.totals.pay.units == records.cents() }

  // Paying the balance brings what the firm has paid to the audited premium.
  claim if succeeds {
    result.premium.total.units - policy.estimated_premium.units == match result.balance {
      :extra_premium(amount) => amount.units
      :refund(amount) => -amount.units
      :settled => 0
    }
  }

  claim if succeeds { result.premium.total >= policy.minimum }

  // A document is only asked for if the documents are said to lower the premium, and by no less
  // than it would by itself.
  claim if succeeds {
    together = result.premium.total.units - result.missing.premium_with_all.units
    every request in result.missing.documents { together > 0 and together >= request.saving.units }
  }

  claim if succeeds { result.missing.premium_with_all >= policy.minimum }

  records.check(policy)
  ledger = place_all(policy, records)
  totals = Totals.of(ledger)
  audited = premium.rate(policy, totals.by_class)
  Audit {
    balance: balance(policy.estimated_premium, audited.total),
    premium: audited,
    missing: missing.find(policy, records, ledger, totals.by_class),
    totals,
    ledger,
  }
}

fn place_all(policy: Policy, records: Records) -> List<Line> fails TooLarge {
  proved require every employee in records.employees {
    every code in employee.classes { policy.classes.has(code) }
  }

  proved require every subcontractor in records.subcontractors {
    policy.classes.has(subcontractor.class)
  }

  claim if succeeds {
    every class: Text { policy.classes.has(class) or class_total(result, class) == 0 }
  }

  claim if succeeds { result.sum(line => line.pay.units) == records.cents() }
  claim if succeeds {
    result.size == records.lines_before_subcontractor(records.subcontractors.size)
  }

  claim if succeeds {
    every i, employee in records.employees {
      employee.is_placed_at(result, records.lines_before_employee(i), policy)
    }
  }

  claim if succeeds {
    every i, subcontractor in records.subcontractors {
      subcontractor.is_placed_at(result, records.lines_before_subcontractor(i), policy)
    }
  }

  var lines = List<Line>()
  for at, employee in records.employees {
    invariant every class: Text { policy.classes.has(class) or class_total(lines, class) == 0 }
    invariant lines.size == records.lines_before_employee(at)
    invariant every i in 0..at {
      records.employees[i].is_placed_at(lines, records.lines_before_employee(i), policy)
    }

    lines.append(employee.lines(policy))
  }

  spec wages = lines
  for at, subcontractor in records.subcontractors {
    invariant every class: Text { policy.classes.has(class) or class_total(lines, class) == 0 }
    invariant lines.size == records.lines_before_subcontractor(at) and wages.is_prefix_of(lines)
    invariant every i in 0..at {
      records.subcontractors[i].is_placed_at(lines, records.lines_before_subcontractor(i), policy)
    }

    lines.append(subcontractor.lines(policy))
  }

  lines
}

fn balance(estimated: Amount, audited: Amount) -> Balance {
  if audited > estimated {
    :extra_premium(audited - estimated)
  } else if audited < estimated {
    :refund(estimated - audited)
  } else {
    :settled
  }
}
