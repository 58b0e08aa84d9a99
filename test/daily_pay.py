#!/usr/bin/env python3
# Checks that the built program, $PROGRAM, takes about as long over many pay periods with many time
# records as it does over the two apart. It compares CPU times, so the machine's speed is no matter.
import datetime
import json
import os
import resource
import subprocess

EMPLOYEES = 20
CLASSES = [f"class {i}" for i in range(10)]
DAYS = [str(datetime.date(2026, 1, 1) + datetime.timedelta(days=i)) for i in range(365)]
YEAR = {"first": DAYS[0], "last": DAYS[-1]}

policy = {
    "period": YEAR,
    "estimated_premium": 0,
    "classes": {name: {"name": name, "rate": i + 1} for i, name in enumerate(CLASSES)},
}

# Each day has five hours recorded of the eight that were paid, so time records are asked for.
yearly = [{"period": YEAR, "hours": 8 * len(DAYS), "regular": 200 * len(DAYS)}]
daily = [{"period": {"first": day, "last": day}, "hours": 8, "regular": 200} for day in DAYS]
recorded = [{"date": day, "class": name, "hours": 0.5} for day in DAYS for name in CLASSES]


def cpu_seconds():
    usage = resource.getrusage(resource.RUSAGE_CHILDREN)
    return usage.ru_utime + usage.ru_stime


def audit(wages, time_records):
    employee = {"classes": CLASSES, "wages": wages, "time_records": time_records}
    records = {"employees": [{"name": f"Employee {i}", **employee} for i in range(EMPLOYEES)]}
    for name, value in [("policy.json", policy), ("records.json", records)]:
        with open(name, "w") as file:
            file.write(json.dumps(value))

    # The best of three, since other scripts run at the same time.
    times = []
    for _ in range(3):
        start = cpu_seconds()
        statement = subprocess.check_output([os.environ["PROGRAM"], "policy.json", "records.json"])
        times.append(cpu_seconds() - start)

    return statement, min(times)


_, for_pay_periods = audit(daily, [])
expected, for_records = audit(yearly, recorded)
statement, for_both = audit(daily, recorded)
assert statement == expected
apart = for_pay_periods + for_records
assert for_both < 5 * apart, f"{for_both:.2f} s together, and {apart:.2f} s apart"
