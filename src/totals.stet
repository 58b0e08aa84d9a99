// Adds up a ledger, by class and by reason for exclusion.
import json { Json }
import ./ledger { Line, Part, Reason, cents, cents_excluded, cents_in_class }
import ./money { Amount, TooLarge }
import ./premium { Payroll }

pub type Totals {
  pub readonly pay: Amount,
  pub readonly by_class: Payroll,
  pub readonly excluded: Map<Reason, Amount>,
}
  // Every cent is in one class, or is excluded for one reason.
  claim @pay.units
    == @by_class.values().sum(pay => pay.units) + @excluded.values().sum(pay => pay.units)

pub Totals is Json

pub spec fn Totals.in_class(self, class: Str) -> Int { (@by_class.get(class) else 0).units }

pub spec fn Totals.excluded_for(self, reason: Reason) -> Int {
  (@excluded.get(reason) else 0).units
}

internal fn Totals.of(lines: [Line]) -> Totals fails TooLarge {
  claim if succeeds { result.pay.units == lines.sum(line => line.pay.units) }
  claim if succeeds {
    every class: Text {
      result.in_class(class) == lines.sum(line => cents_in_class(line.parts, class))
    }
  }

  claim if succeeds {
    every reason: Reason {
      result.excluded_for(reason) == lines.sum(line => cents_excluded(line.parts, reason))
    }
  }

  var totals = Totals { pay: 0, by_class: Map(), excluded: Map() }
  for line in lines { totals.add(line.parts) }
  totals
}

internal fn Totals.add(edit self, parts: [Part]) fails TooLarge {
  claim if succeeds { @pay.units == (old @pay).units + cents(parts) }
  claim if succeeds {
    every class: Text {
      @in_class(class) == (old self).in_class(class) + cents_in_class(parts, class)
    }
  }

  claim if succeeds {
    every reason: Reason {
      @excluded_for(reason) == (old self).excluded_for(reason) + cents_excluded(parts, reason)
    }
  }

  for part in parts {
    // No other total can overflow if this one doesn't.
    @pay = money.add(@pay, part.amount)
    match part.placement {
      :charged(charge) => @by_class.get_or_insert(charge.class, 0) += part.amount
      :excluded(reason) => @excluded.get_or_insert(reason, 0) += part.amount
    }
  }
}
