// The insurer's terms.
import json { Json }
import ./money { Amount, Percent }
import ./period { Period }

pub type Code = Text

// The premium for each 100 of pay. Dangerous work can be rated above 100.
pub type Rate = Decimal(4) where it >= 0, "can't be negative"

pub data RiskClass {
  name: Text,
  rate: Rate,
  minimum: Amount = 0,  // The least premium for the whole policy, if this class has any pay.
}

pub data Credit { name: Text, percent: Percent }

// A discount on the part of the premium that's above `over`, as far as the next band.
pub data Band { over: Amount, percent: Percent }

pub type Bands = List<Band> where is_rising(it), "must be in rising order"

fn is_rising(bands: [Band]) -> Bool {
  every i in 1..bands.size { bands[i - 1].over < bands[i].over }
}

pub data Policy is Json {
  period: Period,
  estimated_premium: Amount,  // What the firm paid in advance.
  classes: Map<Code, RiskClass>,
  credits: List<Credit> = [],
  size_discount: Bands = [],
  minimum: Amount = 0,
  excludes_overtime_premium: Bool = true,
  minimum_labor_percent: Percent = 0,  // How much of each invoice is labor, whatever its materials.
}

// Other pay follows wages as they'd be placed under this, so that no overtime rate can shift it.
internal fn Policy.charging_all_overtime(self) -> Policy {
  claim not result.excludes_overtime_premium
  claim result.period == @period and identical(result.classes, @classes)

  Policy { ..self, excludes_overtime_premium: false }
}

internal fn Policy.class(self, code: Str) -> read RiskClass {
  @classes.get(code) else panic("the records were checked against the policy's classes")
}
