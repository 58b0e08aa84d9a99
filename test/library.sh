#!/bin/sh
# Adds the library to a new project, as its users would, and runs an audit from there.
set -eu

project=$(cd "$(dirname "$0")/.." && pwd)
stet new caller tool empty > /dev/null
cd caller
stet add "$project" firm/premium_audit

cat > src/main.stet <<'END'
import json
import firm/premium_audit { Audit, Invoice, Policy, Records, Subcontractor }

const policy_json = """
  \{"period": \{"first": "2026-01-01", "last": "2026-12-31"}, "estimated_premium": 50,
  "classes": \{"rope": \{"name": "Rope work", "rate": 20}}}
  """

fn outcome(audit: Audit) -> Text {
  match audit.balance {
    :extra_premium(amount) => "pay {amount}"
    :refund(amount) => "get back {amount}"
    :settled => "all square"
  }
}

fn main() {
  policy = json.decode_strict<Policy>(policy_json)
  invoice = Invoice { number: "1", period: policy.period, amount: 1000 }
  for class in ["rope", "dive"] {
    records = Records { subcontractors: [Subcontractor { name: "A", class, invoices: [invoice] }] }
    Console.print(outcome(premium_audit.run(policy, records)) catch e { "{e}" })
  }
}
END

stet run src/main.stet > out
printf 'pay 150.00\nA: the policy has no class dive\n' | diff - out
