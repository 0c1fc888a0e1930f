"""Writes the files of a large company's yearly redraw, for timing the command.

    python3 bench/redraw.py FOLDER [SEED [ACCOUNTS PEOPLE]]

FOLDER gets accounts.csv and two teams: homes.csv, whose people live around their city, and
offices.csv, in which each city's people share one address."""
import csv
import math
import random
import sys
from collections import namedtuple
from pathlib import Path

City = namedtuple("City", "place language")
Person = namedtuple("Person", "id latitude longitude capacity languages")
Account = namedtuple("Account", "id latitude longitude hours language owner locked")

KM_PER_DEGREE = 111.2
HEARTLANDS = {"es": (40, -4), "fr": (47, 2), "de": (51, 10), "it": (43, 12), "pl": (52, 20)}
CITY_SIZES = [rank**-0.75 for rank in range(1, 61)]  # The largest has about an eighth.


def km_between(a, b):
    east = (a[1] - b[1]) * math.cos(math.radians((a[0] + b[0]) / 2))
    return KM_PER_DEGREE * math.hypot(a[0] - b[0], east)


def around(rng, place, km):
    north, east = (rng.gauss(0, km / math.sqrt(2)) / KM_PER_DEGREE for _ in range(2))
    return round(place[0] + north, 5), round(place[1] + east / math.cos(math.radians(place[0])), 5)


def draw_city(rng):
    place = round(rng.uniform(38, 56), 5), round(rng.uniform(-8, 24), 5)
    return City(place, min(HEARTLANDS, key=lambda name: km_between(place, HEARTLANDS[name])))


def draw_person(rng, number, city):
    languages = ["en", city.language]
    if rng.random() < 0.4:
        languages.append(rng.choice([name for name in HEARTLANDS if name != city.language]))
    capacity = 800 if rng.random() < 0.2 else 1600
    return Person(f"rep-{number:04}", *around(rng, city.place, 20), capacity, ";".join(languages))


def draw_account(rng, number, city, hours, locals_, neighbors):
    language = rng.choices([city.language, "en", ""], [2, 1, 1])[0]
    kind = rng.choices(["new", "left", "locked", "held"], [10, 3, 5, 82])[0]
    holder = rng.choice(locals_ if locals_ and rng.random() < 0.9 else neighbors)
    owner = {"new": "", "left": f"former-{rng.randrange(30):02}"}.get(kind, holder.id)
    locked = "yes" if kind == "locked" else ""
    place = around(rng, city.place, 50)
    return Account(f"acct-{number:06}", *place, f"{hours:.2f}", language, owner, locked)


def draw(seed, account_count, team_size):
    """Returns the accounts, the team at home and the team in offices."""
    rng = random.Random(seed)
    cities = [draw_city(rng) for _ in CITY_SIZES]
    bases = rng.choices(cities, CITY_SIZES, k=team_size)
    homes = [draw_person(rng, number, city) for number, city in enumerate(bases)]
    offices = [Person(one.id, *city.place, *one[3:]) for one, city in zip(homes, bases)]

    staff = {city: [one for one, base in zip(homes, bases) if base == city] for city in cities}
    neighbors = {}
    for city in cities:
        others = [other for other in cities if other != city and staff[other]]
        others.sort(key=lambda other: km_between(city.place, other.place))
        neighbors[city] = [one for other in others[:2] for one in staff[other]] or homes

    sizes = [min(rng.lognormvariate(0, 1.1), 100) for _ in range(account_count)]
    unit = 0.85 * sum(one.capacity for one in homes) / sum(sizes)
    accounts = [
        draw_account(rng, number, city, unit * sizes[number], staff[city], neighbors[city])
        for number, city in enumerate(rng.choices(cities, CITY_SIZES, k=account_count))
    ]
    return accounts, homes, offices


def save(path, rows):
    with open(path, "w", newline="") as file:
        csv.writer(file).writerows([rows[0]._fields, *rows])


def main(folder, seed=2027, account_count=200_000, team_size=1000):
    Path(folder).mkdir(parents=True, exist_ok=True)
    tables = draw(int(seed), int(account_count), int(team_size))
    for name, rows in zip(["accounts", "homes", "offices"], tables):
        save(Path(folder, f"{name}.csv"), rows)


if __name__ == "__main__":
    main(*sys.argv[1:])
