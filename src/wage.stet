// One pay period's wages, and the overtime premium in them.
import ./ledger { Line, Part, Reason, cents, cents_charged, cents_excluded, cents_in_class }
import ./money { Amount }
import ./period { Period }
import ./policy { Policy }

pub type Hours = Decimal(2) where it >= 0, "can't be negative"

// One above 5 is likely to be a mistyped percentage, and would exclude nearly all of the pay.
pub type Multiplier = Decimal(4)
  where it >= 1, "must be at least 1", it <= 5, "must be at most 5 (1.5 is time and a half)"

pub data Overtime {
  pay: Amount,                     // All of the pay for the overtime hours, not just the extra.
  multiplier: Multiplier? = none,  // Without it, the extra can't be told from the rest.
}

pub data Wage {
  period: Period,
  hours: Hours? = none,  // All the hours paid for, including overtime.
  regular: Amount,
  overtime: List<Overtime> = [],
}

pub spec fn Wage.cents(self) -> Int {
  @regular.units + @overtime.sum(overtime => overtime.pay.units)
}

pub fn Wage.has_pay(self) -> Bool { @regular > 0 or @overtime.any(overtime => overtime.pay > 0) }

// What the hours would have cost at the ordinary rate, rounded up.
pub spec fn Overtime.ordinary_cents(self) -> Int {
  multiplier = @multiplier else return @pay.units
  (@pay.units * 1_0000 + multiplier.units - 1) / multiplier.units
}

pub spec fn Wage.ordinary_cents(self) -> Int {
  @regular.units + @overtime.sum(overtime => overtime.ordinary_cents())
}

// Returns the pay above the ordinary rate: a third of time and a half, or half of double time.
fn Overtime.premium(self) -> Amount {
  claim result <= @pay
  claim @pay.units - result.units == @ordinary_cents()

  multiplier = @multiplier else return 0
  @pay - money.share(@pay, 1_0000, multiplier.units, :up)
}

pub data Earnings { gross: Amount, overtime_premium: Amount } where overtime_premium <= gross

internal fn Wage.earnings(self) -> Earnings {
  claim if succeeds { result.gross.units == @cents() }

  // What's left without the premium is the ordinary pay for every hour.
  claim if succeeds {
    result.gross.units - result.overtime_premium.units == @ordinary_cents()
  }

  // Whatever multipliers were typed, the premium is at most four fifths of the overtime pay.
  claim if succeeds {
    5 * result.overtime_premium.units <= 4 * @overtime.sum(overtime => overtime.pay.units)
  }

  var gross = @regular, overtime_premium: Amount = 0
  for overtime in @overtime {
    gross = money.add(gross, overtime.pay)
    overtime_premium += overtime.premium()
  }

  Earnings { gross, overtime_premium }
}

// The overtime premium is 0 here unless the policy excludes it.
internal fn Wage.earnings_under(self, policy: Policy) -> Earnings {
  earnings = @earnings()
  if policy.excludes_overtime_premium {
    earnings
  } else {
    Earnings { ..earnings, overtime_premium: 0 }
  }
}

// The pay that's charged, if it was earned inside the policy.
internal fn Earnings.counted(self) -> Amount { @gross - @overtime_premium }

// Completes the ledger's line. Whatever's counted but not in `charges` was outside the policy.
internal fn Earnings.line(self, payee: Str, period: Period, take charges: List<Part>) -> Line {
  proved require cents_charged(charges) == cents(charges), cents(charges) <= @counted().units
  proved require every reason: Reason { cents_excluded(charges, reason) == 0 }

  claim result.pay == @gross and cents_charged(result.parts) == cents(old charges)
  claim every class: Text {
    cents_in_class(result.parts, class) == cents_in_class(old charges, class)
  }

  claim cents_excluded(result.parts, :overtime_premium) == @overtime_premium.units
  claim cents_excluded(result.parts, :outside_policy) == @counted().units - cents(old charges)

  outside = @counted() - ledger.total(charges)
  charges.push(ledger.excluded(@overtime_premium, :overtime_premium))
  charges.push(ledger.excluded(outside, :outside_policy))
  Line(payee, none, none, period, @gross, charges)
}
