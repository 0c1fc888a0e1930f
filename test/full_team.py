#!/usr/bin/env python3
"""Runs the built program, $PROGRAM, on 200,000 accounts for 1,000 people who are exactly full, so that
every plan has to move some key accounts. The rows still have to show what a move cost buys."""
import csv
import os
import re
import subprocess
import sys
from pathlib import Path

subprocess.run([sys.executable, Path(__file__).parent / "../bench/redraw.py", "."], check=True)
with open("homes.csv", newline="") as file:
    header, *team = csv.reader(file)
with open("team.csv", "w", newline="") as file:
    csv.writer(file).writerows([header, *([*row[:3], int(row[3]) * 85 // 100, row[4]] for row in team)])

command = [os.environ["PROGRAM"], "accounts.csv", "team.csv", "--key-hours=20"]
report = subprocess.run(command, check=True, capture_output=True, text=True).stdout
rows = re.findall(r"^\d+ +\d+ km .* ([\d.]+) km +([\d,]+) +0 h$", report, re.MULTILINE)
assert len(rows) == 12, report
travel, moved = zip(*((float(km), int(count.replace(",", ""))) for km, count in rows))

# The last goal's own plan has overload, so rule 8 chooses that row's plan.
assert max(moved[8:11]) < 40_000 and min(moved[:4]) > 140_000, moved
assert max(travel[:4]) < min(travel[8:11]), travel
