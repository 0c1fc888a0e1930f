#!/usr/bin/env python3
"""Runs the built program, $PROGRAM, on 100,000 accounts and 500 salespeople. Then it checks every
rule and every printed figure against the saved owners, with none of the program's code."""
import csv
import math
import os
import random
import re
import subprocess
from collections import namedtuple

Person = namedtuple("Person", "id latitude longitude capacity languages")
Account = namedtuple("Account", "id latitude longitude hours language owner locked")

rng = random.Random(2027)
cities = [(rng.uniform(38, 56), rng.uniform(-8, 24)) for _ in range(150)]


def near_a_city(spread):
    return [round(rng.gauss(degrees, spread), 4) for degrees in rng.choice(cities)]


def draw_person(number):
    languages = ["en"] + [language for language in ("fr", "de") if rng.random() < 0.3]
    if number < 2:
        languages.append("fi")  # Two people are too few for the Finnish accounts.
    base, capacity = near_a_city(0.2), rng.choice([1500, 2500, 3000])
    return Person(f"p{number}", *base, capacity, ";".join(languages))


def draw_account(number):
    hours = rng.randrange(1, 80) / 4  # Quarters add up exactly.
    language = rng.choices(["en", "", "fr", "de", "fi", "eu"], [60, 18, 10, 10, 1, 1])[0]
    owner = f"p{rng.randrange(510)}"  # A few of these have left.
    locked = "yes" if rng.random() < 0.03 else ""
    return Account(f"a{number}", *near_a_city(0.6), hours, language, owner, locked)


def save(name, rows):
    with open(name, "w", newline="") as file:
        csv.writer(file).writerows([rows[0]._fields, *rows])


def km_between(a, b):
    north_a, north_b = math.radians(a.latitude), math.radians(b.latitude)
    east = math.radians(a.longitude - b.longitude)
    haversine = math.sin((north_a - north_b) / 2) ** 2
    haversine += math.cos(north_a) * math.cos(north_b) * math.sin(east / 2) ** 2
    return 2 * 6371 * math.asin(math.sqrt(haversine))


def speaks(person, account):
    return account.language in ["", *person.languages.split(";")]


def is_assignable(account):
    if account.locked:
        return account.owner in team and speaks(team[account.owner], account)
    return account.language != "eu"


def check_plan(number):
    loads = dict.fromkeys(team, 0)
    hour_km = moved = 0
    for account, row in zip(accounts, sheet):
        owner = row[f"plan {number}"]
        assert bool(owner) == is_assignable(account) != bool(row["unassignable"]), row
        if not owner:
            continue
        assert speaks(team[owner], account), row
        assert not account.locked or owner == account.owner, row
        loads[owner] += account.hours
        hour_km += account.hours * km_between(account, team[owner])
        moved += account.owner in team and owner != account.owner

    overloads = {id: math.ceil(load - team[id].capacity) for id, load in loads.items()}
    overloads = {id: hours for id, hours in overloads.items() if hours > 0}
    # Only the Finnish speakers have overtime, and only once they're both full.
    assert overloads and set(overloads) <= {"p0", "p1"}, overloads
    assert all(loads[id] >= team[id].capacity for id in ("p0", "p1")), loads
    listed = ", ".join(f"{id} {hours:,} h" for id, hours in overloads.items())
    assert f"\nPlan {number}: {listed}\n" in report, listed

    line = re.search(rf"^{number}  .*", report, re.MULTILINE)[0].replace(",", "")
    _, _, within, gap, _, travel, moves, overload = map(float, re.findall(r"[\d.]+", line))
    assert gap <= within, line
    assert abs(travel - hour_km / sum(loads.values())) <= 0.051, line
    assert moves == moved and overload == sum(overloads.values()), line


team = {person.id: person for person in map(draw_person, range(500))}
accounts = [draw_account(number) for number in range(100_000)]
save("team.csv", list(team.values()))
save("accounts.csv", accounts)

command = [os.environ["PROGRAM"], "accounts.csv", "team.csv", "--out", "owners.csv"]
report = subprocess.run(command, check=True, capture_output=True, text=True).stdout
assert "before it settled" not in report
with open("owners.csv", newline="") as file:
    sheet = list(csv.DictReader(file))

assert [row["id"] for row in sheet] == [account.id for account in accounts]
unassignable = [account.id for account in accounts if not is_assignable(account)]
assert re.findall(r"^a\d+", report, re.MULTILINE) == unassignable
for number in range(1, 13):
    check_plan(number)

# The number of cores makes no difference.
one_core = {**os.environ, "STET_CORES": "1"}
alone = subprocess.run(command, env=one_core, check=True, capture_output=True, text=True)
assert alone.stdout == report
with open("owners.csv", newline="") as file:
    assert list(csv.DictReader(file)) == sheet
