#!/usr/bin/env python3
# Checks that a busy map of changes doesn't slow the built program, $PROGRAM, out of proportion.
# It compares the CPU times of two runs, so the machine's speed doesn't matter.
import json
import os
import random
import resource
import subprocess
from datetime import date, timedelta


def day(number):
    return str(date(2026, 1, 1) + timedelta(number))


def cpu_seconds():
    usage = resource.getrusage(resource.RUSAGE_CHILDREN)
    return usage.ru_utime + usage.ru_stime


# Returns the best of three times, and the corrections.
def run(books):
    with open("books.json", "w") as file:
        json.dump({"first_open_month": "2027-01"} | books, file)
    times = []
    for _ in range(3):
        before = cpu_seconds()
        output = subprocess.check_output([os.environ["PROGRAM"], "books.json"])
        times.append(cpu_seconds() - before)
    return min(times), json.loads(output)


def expect_about_as_fast(what, seconds, plain_seconds):
    assert seconds < 3 * plain_seconds + 0.1, f"{what}: {seconds:.2f} s, not {plain_seconds:.2f} s"


def charges(count):
    return [
        {"id": f"c{n}", "date": "2026-12-15", "department": "Central", "amount": 0.73}
        for n in range(count)
    ]


# Central is shared out over 200 cost centers, and 50 of them merge later, each on its own day.
def test_later_mergers():
    centers = [f"center{n}" for n in range(200)]
    split = {"type": "split", "on": day(0), "from": "Central", "into": dict.fromkeys(centers, 0.5)}
    mergers = [
        {"type": "merge", "on": day(1 + n), "from": [centers[n]], "into": centers[100 + n]}
        for n in range(50)
    ]
    books = {"departments": dict.fromkeys(["Central"] + centers, {}), "charges": charges(3000)}
    seconds, _ = run(books | {"changes": [split] + mergers})
    plain_seconds, _ = run(books | {"changes": [split]})
    expect_about_as_fast("50 later mergers", seconds, plain_seconds)


def random_change(rng, name, successors):
    first, second = rng.sample(successors, 2)
    return rng.choice([
        {"type": "split", "from": name, "into": {first: 60, second: 40}},
        {"type": "split", "from": name, "into": {name: 70, first: 30}},
        {"type": "merge", "from": [name], "into": first},
        {"type": "close", "department": name},
    ])


def in_any_order(value):
    if isinstance(value, list):
        return sorted(map(in_any_order, value))
    if isinstance(value, dict):
        return str({key: in_any_order(item) for key, item in value.items()})
    return str(value)


# A random reorganization comes in waves, each of which leads to the next one's departments. It
# should take as long, and give the same amounts, whether a wave takes one day or many.
def test_waves(seed):
    rng = random.Random(seed)
    width = rng.choice([100, 125])
    waves = [[f"d{wave}.{n}" for n in range(width)] for wave in range(3)]
    shares = dict.fromkeys(waves[0], 100 / width)
    at_once = [{"type": "split", "on": day(0), "from": "Central", "into": shares}]
    spread = at_once.copy()
    for wave in range(2):
        for n, name in enumerate(waves[wave]):
            change = random_change(rng, name, waves[wave + 1])
            at_once.append(change | {"on": day(1 + wave * width)})
            spread.append(change | {"on": day(1 + wave * width + n)})

    departments = dict.fromkeys(sum(waves, ["Central"]), {})
    budgets = [
        {"department": "Central", "month": f"{2027 + n // 12}-{1 + n % 12:02}", "amount": 100}
        for n in range(300)
    ]
    for kind, items in [("charges", charges(500)), ("budgets", budgets)]:
        books = {"departments": departments, kind: items}
        seconds, corrections = run(books | {"changes": spread})
        plain_seconds, plain_corrections = run(books | {"changes": at_once})
        assert in_any_order(corrections) == in_any_order(plain_corrections), f"{kind}, seed {seed}"
        expect_about_as_fast(f"{kind}, seed {seed}", seconds, plain_seconds)


for seed in range(3):
    test_waves(seed)
test_later_mergers()
