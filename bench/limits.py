"""Compares plans under --max-moves with the plain way, on drawn teams of 25 with 1,500 accounts.

    python3 bench/limits.py PROGRAM [TEAMS]

The plain way gives each account without an eligible owner to the nearest one. Then it makes the one
move that best evens the loads, until they're in the band. The program gets a tenth more moves."""
import csv
import math
import re
import subprocess
import sys
import tempfile
from collections import namedtuple
from pathlib import Path

import redraw

Score = namedtuple("Score", "moved hour_km moved_hours")

BANDS = [20, 10, 2]
MOVE_COSTS = [0, 200, 1000]


def km_between(a, b):
    north_a, north_b = math.radians(a.latitude), math.radians(b.latitude)
    east = math.radians(a.longitude - b.longitude)
    haversine = math.sin((north_a - north_b) / 2) ** 2
    haversine += math.cos(north_a) * math.cos(north_b) * math.sin(east / 2) ** 2
    return 2 * 6371 * math.asin(math.sqrt(haversine))


def find_takers(account, team):
    """Returns the distance to each person who may own the account."""
    return {
        person.id: km_between(account, person)
        for person in team
        if account.language in ["", *person.languages.split(";")]
        and (not account.locked or account.owner == person.id)
    }


def even_plainly(accounts, takers, fair, owners, band):
    """Changes the owners, and returns whether the loads got into the band."""
    while True:
        gaps = dict.fromkeys(fair, -1.0)
        for account, owner in zip(accounts, owners):
            gaps[owner] += float(account.hours) / fair[owner]
        if all(100 * abs(gap) <= band for gap in gaps.values()):
            return True
        best = (-1e-9, None, None)
        for index, giver in enumerate(owners):
            hours = float(accounts[index].hours)
            for taker in takers[index]:
                slope = 2 * (gaps[taker] - gaps[giver]) + hours / fair[taker] + hours / fair[giver]
                if hours * slope < best[0]:
                    best = (hours * slope, index, taker)
        if best[1] is None:
            return False
        owners[best[1]] = best[2]


def measure(accounts, takers, team_ids, owners):
    pairs = list(zip(accounts, owners))
    moved = [one for one, owner in pairs if one.owner in team_ids and one.owner != owner]
    hour_km = sum(float(one.hours) * km[owner] for (one, owner), km in zip(pairs, takers))
    return Score(len(moved), hour_km, sum(float(one.hours) for one in moved))


def compare(program, folder, seed):
    """Prints a line for each goal."""
    drawn, homes, offices = redraw.draw(seed, 1500, 25)
    team = homes if seed % 2 else offices
    accounts = [account for account in drawn if find_takers(account, team)]
    takers = [find_takers(account, team) for account in accounts]
    redraw.save(folder / "accounts.csv", accounts)
    redraw.save(folder / "team.csv", team)

    def run(*options):
        command = [program, "accounts.csv", "team.csv", "--out=owners.csv", "--show=1", *options]
        done = subprocess.run(command, cwd=folder, check=True, capture_output=True, text=True)
        with open(folder / "owners.csv", newline="") as file:
            return done.stdout.replace(",", ""), [row["plan 1"] for row in csv.DictReader(file)]

    people = [line.split() for line in run()[0].splitlines() if line.startswith("rep-")]
    fair = {cells[0]: float(cells[4]) for cells in people}
    owners = [
        one.owner if one.owner in km else min(km, key=km.get) for one, km in zip(accounts, takers)
    ]
    for band in BANDS:
        if not even_plainly(accounts, takers, fair, owners, band):
            print(f"{seed:4} {band:5}%  the plain way got stuck")
            continue
        plain = measure(accounts, takers, fair, owners)
        limit = plain.moved * 11 // 10
        for move_km in MOVE_COSTS:
            report, saved = run(f"--within={band}", f"--move-cost={move_km}", f"--max-moves={limit}")
            gap = re.search(r"^1 .*?% +(\S+)", report, re.MULTILINE)[1]
            own, rival = (
                score.hour_km + move_km * score.moved_hours
                for score in (measure(accounts, takers, fair, saved), plain)
            )
            print(f"{seed:4} {band:5}% {move_km:7} km {plain.moved:12} {gap:>11} {own / rival:11.0%}")


def main(program, team_count=20):
    print("Team Within  Move cost  Plain moves  Widest gap  Cost/plain")
    with tempfile.TemporaryDirectory() as folder:
        for seed in range(1, int(team_count) + 1):
            compare(Path(program).resolve(), Path(folder), seed)


if __name__ == "__main__":
    main(*sys.argv[1:])
