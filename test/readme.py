#!/usr/bin/env python3
# Runs the example in README.md with the built program, $PROGRAM, and checks the statement shown.
import os
import pathlib
import re
import subprocess

readme = (pathlib.Path(__file__).parent.parent / "README.md").read_text(encoding="utf-8")


def blocks(language):
    return re.findall(f"^```{language}\n(.*?)^```$", readme, re.MULTILINE | re.DOTALL)


policy, records = blocks("json")
[statement] = blocks("text")
pathlib.Path("policy.json").write_text(policy)
pathlib.Path("records.json").write_text(records)

printed = subprocess.check_output([os.environ["PROGRAM"], "policy.json", "records.json"], text=True)
assert printed == statement, printed
