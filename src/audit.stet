// The library's entry point. It replaces an estimated premium with an audited one.
import json { Json }
import ./ledger { Line }
import ./missing { Missing }
import ./money { Amount, TooLarge }
import ./policy { Policy }
import ./premium { Premium }
import ./records { InvalidRecords, Records }
import ./totals { Totals }

pub type Balance = extra_premium(Amount) | refund(Amount) | settled

pub data Audit is Json {
  balance: Balance,
  premium: Premium,
  missing: Missing,
  totals: Totals,
  ledger: List<Line>,  // A line for each wage and then each invoice, in the order given.
}

pub fn run(policy: Policy, records: Records) -> Audit fails InvalidRecords | TooLarge {
  // The totals account for all of the pay in the records.
  claim if succeeds { result.totals.pay.units == records.cents() }

  // Paying the balance brings what the firm has paid to the audited premium.
  claim if succeeds {
    result.premium.total.units - policy.estimated_premium.units == match result.balance {
      :extra_premium(amount) => amount.units
      :refund(amount) => -amount.units
      :settled => 0
    }
  }

  claim if succeeds { result.premium.total >= policy.minimum }

  records.check(policy)
  ledger = place_all(policy, records)
  totals = Totals.of(ledger)
  audited = premium.rate(policy, totals.by_class)
  Audit {
    balance: balance(policy.estimated_premium, audited.total),
    premium: audited,
    missing: missing.find(policy, records, ledger, totals.by_class),
    totals,
    ledger,
  }
}

fn place_all(policy: Policy, records: Records) -> List<Line> fails TooLarge {
  claim if succeeds { result.sum(line => line.pay.units) == records.cents() }

  var lines = List<Line>()
  for employee in records.employees { lines.append(employee.lines(policy)) }
  for subcontractor in records.subcontractors { lines.append(subcontractor.lines(policy.period)) }
  lines
}

fn balance(estimated: Amount, audited: Amount) -> Balance {
  if audited > estimated {
    :extra_premium(audited - estimated)
  } else if audited < estimated {
    :refund(estimated - audited)
  } else {
    :settled
  }
}
