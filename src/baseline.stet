// The audit as it stands, which each saving is measured from.
import ./money { Amount, TooLarge }
import ./policy { Policy }
import ./premium { Payroll }

pub data Baseline { policy: read Policy, payroll: read Payroll, premium: Amount }
  where premium >= policy.minimum

// The firm's premium if one payee's pay were `after` in place of `before`.
pub fn Baseline.premium_with(self, before: Payroll, after: Payroll) -> Amount fails TooLarge {
  claim if succeeds { result >= @policy.minimum }

  premium.rate(@policy, premium.replaced(copy @payroll, before, after)).total
}
