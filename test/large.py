#!/usr/bin/env python3
# Audits a large firm's year with the built program, $PROGRAM, and checks the totals by hand.
import datetime
import decimal
import gc
import json
import os
import subprocess

gc.disable()  # Otherwise most of the time goes in Python's collections, as it reads the ledger.

EMPLOYEES = 2000
SUBCONTRACTORS = 2000
WEEKS = 52


def day(number):
    return str(datetime.date(2026, 1, 1) + datetime.timedelta(days=number))


def days(first, last):
    return {"first": day(first), "last": day(last)}


policy = {
    "period": days(0, 364),
    "estimated_premium": 0,
    "classes": {"rope": {"name": "Rope", "rate": 20}, "office": {"name": "Office", "rate": 1}},
}

# Each week has 250 on ropes, 750 in the office, 250 with no record, and an overtime premium of 125.
employee = {
    "classes": ["rope", "office"],
    "wages": [
        {
            "period": days(7 * week, 7 * week + 6),
            "hours": 50,
            "regular": 1000,
            "overtime": [{"pay": 375, "multiplier": 1.5}],
        }
        for week in range(WEEKS)
    ],
    "time_records": [
        {"date": day(7 * week + weekday), "class": name, "hours": hours}
        for week in range(WEEKS)
        for weekday in range(5)
        for name, hours in [("rope", 2), ("office", 6)]
    ],
}

# Each week has five insured days and two uninsured ones, at 100 a day.
subcontractor = {
    "class": "rope",
    "invoices": [
        {"number": str(week), "period": days(7 * week, 7 * week + 6), "amount": 700}
        for week in range(WEEKS)
    ],
    "certificates": [
        {"coverage": "workers_compensation", "period": days(7 * week, 7 * week + 4)}
        for week in range(WEEKS)
    ],
}

records = {
    "employees": [{"name": f"Employee {i}", **employee} for i in range(EMPLOYEES)],
    "subcontractors": [{"name": f"Subcontractor {i}", **subcontractor} for i in range(SUBCONTRACTORS)],
}

for name, value in [("policy.json", policy), ("records.json", records)]:
    with open(name, "w") as file:
        file.write(json.dumps(value))

command = [os.environ["PROGRAM"], "policy.json", "records.json"]
audit = json.loads(subprocess.check_output(command + ["--json"]), parse_float=decimal.Decimal)

rope = WEEKS * (500 * EMPLOYEES + 200 * SUBCONTRACTORS)
office = WEEKS * 750 * EMPLOYEES
assert audit["totals"]["by_class"] == {"rope": rope, "office": office}
assert audit["totals"]["excluded"] == {
    "overtime_premium": WEEKS * 125 * EMPLOYEES,
    "insured": WEEKS * 500 * SUBCONTRACTORS,
}
assert audit["balance"] == {"extra_premium": (20 * rope + office) // 100}
assert len(audit["missing"]["documents"]) == EMPLOYEES + SUBCONTRACTORS

text = subprocess.check_output(command + ["--ledger"], text=True)
assert text.count(", wages, ") == WEEKS * EMPLOYEES

# The same employees with other pay, of which 40% follows their wages onto ropes.
other_pay = (
    [{"kind": "leave", "period": days(18 * i, 18 * i), "amount": 200} for i in range(20)]
    + [{"kind": "bonus", "period": days(30 * i, 30 * i + 29), "amount": 500} for i in range(12)]
    + [
        {"kind": "expenses", "period": days(7 * week, 7 * week + 6), "amount": 120, "receipts": 20}
        for week in range(WEEKS)
    ]
)
employees = [{**each, "other_pay": other_pay} for each in records["employees"]]
with open("records.json", "w") as file:
    file.write(json.dumps({"employees": employees}))

audit = json.loads(subprocess.check_output(command + ["--json"]), parse_float=decimal.Decimal)

charge = 20 * 200 + 12 * 500 + WEEKS * 100
assert audit["totals"]["by_class"] == {
    "rope": EMPLOYEES * (WEEKS * 500 + charge * 40 // 100),
    "office": EMPLOYEES * (WEEKS * 750 + charge * 60 // 100),
}
assert audit["totals"]["excluded"]["expenses"] == EMPLOYEES * WEEKS * 20

# Time records would move a fifth of all the pay, from a rate of 20 to one of 1.
assert {(each["document"], 100 * each["saving"]) for each in audit["missing"]["documents"]} == {
    ("time_records", (WEEKS * 250 + charge // 5) * 19),
    ("receipts", WEEKS * (40 * 20 + 60 * 1)),
}

# The same subcontractors with 560 of materials on each invoice, of which the minimum allows 350.
invoices = [{**each, "materials": 560} for each in subcontractor["invoices"]]
subcontractors = [{**each, "invoices": invoices} for each in records["subcontractors"]]
for name, value in [
    ("policy.json", {**policy, "minimum_labor_percent": 50}),
    ("records.json", {"subcontractors": subcontractors}),
]:
    with open(name, "w") as file:
        file.write(json.dumps(value))

audit = json.loads(subprocess.check_output(command + ["--json"]), parse_float=decimal.Decimal)

assert audit["totals"]["by_class"] == {"rope": WEEKS * 100 * SUBCONTRACTORS}
assert audit["totals"]["excluded"] == {
    "insured": WEEKS * 250 * SUBCONTRACTORS,
    "materials": WEEKS * 350 * SUBCONTRACTORS,
}
assert [each["saving"] for each in audit["missing"]["documents"]] == [WEEKS * 20] * SUBCONTRACTORS
