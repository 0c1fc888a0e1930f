#!/usr/bin/env python3
"""Runs the built program, $PROGRAM, on 200,000 accounts for 1,000 people who are exactly full, so that
every plan has to move some key accounts. The rows still have to show what a move cost buys."""
import csv
import os
import re
import subprocess
import sys
from pathlib import Path

subprocess.run([sys.executable, Path(__file__).parent / "../bench/redraw.py", "."], check=True)
with open("homes.csv", newline="") as file:
    header, *team = csv.reader(file)
with open("team.csv", "w", newline="") as file:
    csv.writer(file).writerows([header, *([*row[:3], int(row[3]) * 85 // 100, row[4]] for row in team)])


def run(*options):
    """Returns each row's move cost, band, moves and overload."""
    command = [os.environ["PROGRAM"], "accounts.csv", "team.csv", "--key-hours=20", *options]
    report = subprocess.run(command, check=True, capture_output=True, text=True).stdout
    rows = re.findall(r"^\d+ +(\d+) km +(\d+)% .* km +([\d,]+) +(\d+) h$", report, re.MULTILINE)
    return [[int(figure.replace(",", "")) for figure in row] for row in rows]


rows, compared = run(), set()
assert len(rows) == 12, rows
for move_km, within, moved, overload in rows:
    [[_, _, own_moved, own_overload]] = run(f"--move-cost={move_km}", f"--within={within}")
    assert overload == 0, rows
    if own_overload == 0:  # Otherwise rule 8 chooses the row's plan, whatever it costs.
        assert abs(moved - own_moved) < own_moved / 100, (move_km, within, moved, own_moved)
        compared.add(move_km)
assert compared == {0, 20, 100}, compared
