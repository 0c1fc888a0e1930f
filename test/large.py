#!/usr/bin/env python3
"""Runs the built program, $PROGRAM, on 100,000 accounts and 500 salespeople. Then it checks every
rule and every printed figure against the saved owners, with none of the program's code."""
import csv
import math
import os
import random
import re
import subprocess
from collections import Counter, namedtuple

Person = namedtuple("Person", "id latitude longitude capacity languages")
Account = namedtuple("Account", "id latitude longitude hours language owner locked")
Score = namedtuple("Score", "uneven travel moved cost")

FINNS = ["p0", "p1"]

rng = random.Random(2027)
cities = [(rng.uniform(38, 56), rng.uniform(-8, 24)) for _ in range(150)]


def near_a_city(spread):
    return [round(rng.gauss(degrees, spread), 4) for degrees in rng.choice(cities)]


def draw_person(number):
    languages = ["en"] + [language for language in ("fr", "de") if rng.random() < 0.3]
    if number < 2:
        languages.append("fi")  # Two people are too few for the Finnish accounts.
    base, capacity = near_a_city(0.2), rng.choice([1500, 2500, 3000])
    return Person(f"p{number}", *base, capacity, ";".join(languages))


def draw_account(number):
    hours = rng.randrange(1, 80) / 4  # Quarters add up exactly.
    language = rng.choices(["en", "", "fr", "de", "fi", "eu"], [60, 18, 10, 10, 1, 1])[0]
    owner = f"p{rng.randrange(510)}"  # A few of these have left.
    locked = "yes" if rng.random() < 0.03 else ""
    return Account(f"a{number}", *near_a_city(0.6), hours, language, owner, locked)


def save(name, rows):
    with open(name, "w", newline="") as file:
        csv.writer(file).writerows([rows[0]._fields, *rows])


def km_between(a, b):
    north_a, north_b = math.radians(a.latitude), math.radians(b.latitude)
    east = math.radians(a.longitude - b.longitude)
    haversine = math.sin((north_a - north_b) / 2) ** 2
    haversine += math.cos(north_a) * math.cos(north_b) * math.sin(east / 2) ** 2
    return 2 * 6371 * math.asin(math.sqrt(haversine))


def speaks(person, account):
    return account.language in ["", *person.languages.split(";")]


def is_assignable(account):
    if account.locked:
        return account.owner in team and speaks(team[account.owner], account)
    return account.language != "eu"


def is_protected(account, key_hours):
    has_owner = account.owner in team and speaks(team[account.owner], account)
    return has_owner and account.hours >= key_hours


def find_fair_shares(key_hours=math.inf):
    """The Finnish speakers have what only they can do, and everyone else is equally busy."""
    groups = [FINNS, [id for id in team if id not in FINNS]]
    hours = [0, 0]
    for account in filter(is_assignable, accounts):
        stays = account.locked or is_protected(account, key_hours)
        is_theirs = account.owner in FINNS if stays else account.language == "fi"
        hours[0 if is_theirs else 1] += account.hours
    levels = [work / sum(team[id].capacity for id in group) for work, group in zip(hours, groups)]
    return {id: level * team[id].capacity for level, group in zip(levels, groups) for id in group}


def check_row(text, label, expected):
    """Each figure in the row has to be the expected one, rounded to the places that it shows."""
    row = re.search(rf"^{label}  (.*)", text, re.MULTILINE)[1].replace(",", "")
    figures = re.findall(r"-?[\d.]+", row)
    assert len(figures) == len(expected), (label, row, expected)
    for figure, exact in zip(figures, expected):
        unit = 0.1 ** len(figure.partition(".")[2])
        assert abs(float(figure) - exact) <= 0.501 * unit, (label, row, expected)


def check_owners(number):
    """Returns each person's totals."""
    totals = {id: Counter() for id in team}
    for account, row in zip(accounts, sheet):
        owner = row[f"plan {number}"]
        assert bool(owner) == is_assignable(account) != bool(row["unassignable"]), row
        if not owner:
            continue
        assert speaks(team[owner], account), row
        assert not account.locked or owner == account.owner, row
        own = totals[owner]
        own["accounts"] += 1
        own["load"] += account.hours
        own["hour_km"] += account.hours * km_between(account, team[owner])
        if account.owner in team and owner != account.owner:
            own["gained"] += 1
            own["gained_hours"] += account.hours
            totals[account.owner]["lost"] += 1
    return totals


def check_overloads(number, loads):
    overloads = {id: math.ceil(load - team[id].capacity) for id, load in loads.items()}
    overloads = {id: hours for id, hours in overloads.items() if hours > 0}
    # Only the Finnish speakers have overtime, and only once they're both full.
    assert overloads and set(overloads) <= set(FINNS), overloads
    assert all(loads[id] >= team[id].capacity for id in FINNS), loads
    listed = ", ".join(f"{id} {hours:,} h" for id, hours in overloads.items())
    assert f"\nPlan {number}: {listed}\n" in report, listed
    return overloads


def check_people(number, totals, overloads):
    lines = report.split(f"Plan {number} by person\n")[1].split("\n\n")[0].splitlines()[1:]
    assert len(lines) == len(team)
    for line, (id, own) in zip(lines, totals.items()):
        travel = own["hour_km"] / own["load"] if own["load"] else 0
        hours = [own["load"], fair[id], team[id].capacity, overloads.get(id, 0)]
        check_row(line, id, [own["accounts"], *hours, travel, own["gained"], own["lost"]])


def check_band(number, within, loads, key_hours):
    """A key account that moves for overtime may take loads out of the band, but nothing else may."""
    planned = dict(loads)
    for account, row in zip(accounts, sheet):
        if is_protected(account, key_hours):
            planned[row[f"plan {number}"]] -= account.hours
            planned[account.owner] += account.hours
    gap = max(100 * abs(load / fair[id] - 1) for id, load in planned.items())
    assert round(gap, 1) <= within, gap


def check_plan(number, key_hours=math.inf):
    totals = check_owners(number)
    loads = {id: own["load"] for id, own in totals.items()}
    overloads = check_overloads(number, loads)
    check_people(number, totals, overloads)

    goal = re.search(rf"^{number} +(\d+) km +(\d+)%", report, re.MULTILINE)
    move_km, within = map(int, goal.groups())
    whole = sum(totals.values(), Counter())
    gap = max(100 * abs(load / fair[id] - 1) for id, load in loads.items())
    uneven = sum(max(load - fair[id], 0) for id, load in loads.items())
    figures = [uneven, whole["hour_km"] / whole["load"], whole["gained"]]
    check_band(number, within, loads, key_hours)
    check_row(report, number, [move_km, within, gap, *figures, sum(overloads.values())])
    return Score(*figures, cost=whole["hour_km"] + move_km * whole["gained_hours"])


def check_step(number, before, after):
    change = Score(*(new - old for old, new in zip(before, after)))
    price = [change.cost / -change.uneven] if change.uneven <= -0.05 else []
    check_row(report, f"{number} to {number + 1}", [*change[:3], *price])


def find_reason(account, old, new, loads):
    def loads_after(back):
        return [(old, loads[old] + back), (new, loads[new] - back)]

    def overtime(back):
        return sum(max(load - team[id].capacity, 0) for id, load in loads_after(back))

    def larger_gap(back):
        return max(abs(load / fair[id] - 1) for id, load in loads_after(back))

    if not speaks(team[old], account):
        return "forced"
    if overtime(account.hours) > overtime(0):
        return "overtime"
    if round(km_between(account, team[new]) - km_between(account, team[old]), 1) < 0:
        return "nearer"
    return "balance" if larger_gap(account.hours) > larger_gap(0) + 1e-9 else "other"


def check_moves(number):
    loads = {id: own["load"] for id, own in check_owners(number).items()}
    expected = []
    for account, row in zip(accounts, sheet):
        old, new = account.owner, row[f"plan {number}"]
        if old in team and new and new != old:
            km = km_between(account, team[new]) - km_between(account, team[old])
            distance = f"{round(km, 1) + 0.0:+,.1f}"  # Adding 0.0 turns -0.0 into 0.0.
            hours = f"{account.hours + 0.001:.1f}"  # A quarter is rounded up.
            reason = find_reason(account, old, new, loads)
            expected.append([account.id, old, new, hours, "h", distance, "km", reason])
    listed = report.split(f"\n\nPlan {number} moves {len(expected):,} accounts\n")[1]
    assert [line.split() for line in listed.split("\n\n")[0].splitlines()[1:]] == expected


def run(options, **variables):
    """Returns the report and the saved sheet."""
    command = [os.environ["PROGRAM"], "accounts.csv", "team.csv", "--out", "owners.csv", *options]
    env = {**os.environ, **variables}
    printed = subprocess.run(command, env=env, check=True, capture_output=True, text=True).stdout
    with open("owners.csv", newline="", encoding="utf-8-sig") as file:
        return printed, list(csv.DictReader(file))


team = {person.id: person for person in map(draw_person, range(500))}
accounts = [draw_account(number) for number in range(100_000)]
save("team.csv", list(team.values()))
save("accounts.csv", accounts)

options = [f"--show={number}" for number in range(1, 13)]
report, sheet = run(options)
assert "before it settled" not in report

assert [(row["id"], row["owner"]) for row in sheet] == [(one.id, one.owner) for one in accounts]
unassignable = [account.id for account in accounts if not is_assignable(account)]
assert re.findall(r"^a\d+", report, re.MULTILINE) == unassignable
fair = find_fair_shares()
scores = {number: check_plan(number) for number in range(1, 13)}
for number in scores:
    if number % 4 != 0:
        check_step(number, scores[number], scores[number + 1])

# The number of cores makes no difference.
assert run(options, STET_CORES="1") == (report, sheet)

# Nearly every account would move, but this many are enough to meet the bands.
LIMIT = 25_000
options = ["--within=10", "--within=2", "--move-cost=50", f"--max-moves={LIMIT}"]
options += ["--show=1", "--show=2", "--moves=2", "--moves=1"]
report, sheet = run(options)
held = [account for account in accounts if account.owner in team and is_assignable(account)]
forced = sum(not speaks(team[account.owner], account) for account in held)
assert report.splitlines()[1] == f"Move limit: {LIMIT:,}, of which {forced:,} forced"
for number in (1, 2):
    assert check_plan(number).moved <= LIMIT
    check_moves(number)
assert run(options, STET_CORES="1") == (report, sheet)

# A twentieth of the accounts are key accounts. Only the Finnish speakers have overtime to shed.
KEY_HOURS = 19
keys = [account.hours for account in accounts if account.hours >= KEY_HOURS]
fair = find_fair_shares(KEY_HOURS)
options = ["--within=10", "--move-cost=50", f"--key-hours={KEY_HOURS}", "--show=1", "--moves=1"]
for limit in ([], [f"--max-moves={LIMIT}"]):
    report, sheet = run(options + limit)
    key_line = report.splitlines()[1 + len(limit)]
    check_row(key_line.replace(":", " "), "Key accounts", [len(keys), sum(keys)])
    assert check_plan(1, KEY_HOURS).moved <= LIMIT or not limit
    check_moves(1)
    for account, row in zip(accounts, sheet):
        if is_protected(account, KEY_HOURS):
            sheds = account.owner in FINNS and account.language != "fi" and not account.locked
            assert (row["plan 1"] != account.owner) == (sheds and not limit), row
