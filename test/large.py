#!/usr/bin/env python3
# Runs a large company's year through the built program, $PROGRAM, and checks the totals.
# usage: large.py [CHARGES]
import json
import os
import random
import subprocess
import sys
from collections import Counter
from decimal import Decimal

charge_count = int(sys.argv[1]) if len(sys.argv) > 1 else 200_000
rng = random.Random(1)
old = [f"old{n}" for n in range(600)]
new = [f"new{n}" for n in range(600)]

# Every old department splits or closes in January, and half of the new ones merge during the year.
changes = [{"type": "close", "on": "2026-01-01", "department": name} for name in old[:20]]
for name in old[20:]:
    into = dict(zip(rng.sample(new, 3), [33.33, 16.67, 50]))
    changes.append({"type": "split", "on": "2026-01-01", "from": name, "into": into})


def some_day(first_month=1):
    return f"2026-{rng.randint(first_month, 12):02}-{rng.randint(1, 28):02}"


ended = dict.fromkeys(old, "2026-01-01")
for name, into in zip(new[:300], new[300:]):
    ended[name] = some_day(2)
    changes.append({"type": "merge", "on": ended[name], "from": [name], "into": into})

cents = [rng.randint(-500, 9_999) for _ in range(charge_count)]
books = {
    "first_open_month": "2026-12",
    "departments": {name: {} for name in old} | {name: {"opened": "2026-01-01"} for name in new},
    "changes": changes,
    "staff": {f"p{n}": [{"on": "2026-01-01", "to": rng.choice(new)}] for n in range(20_000)},
    "charges": [
        {
            "id": f"c{n}",
            "date": some_day(),
            "department": rng.choice(old),
            "amount": amount / 100,
            "sender": f"p{rng.randrange(40_000)}",
        }
        for n, amount in enumerate(cents)
    ],
    "budgets": [
        {"department": name, "month": f"2026-{month:02}", "amount": 1500}
        for name in old
        for month in range(1, 13)
    ],
}
with open("large.json", "w") as file:
    json.dump(books, file)

output = subprocess.run([os.environ["PROGRAM"], "large.json"], check=True, stdout=subprocess.PIPE)
corrections = json.loads(output.stdout, parse_float=Decimal)


# No old department is left, so all of the total has to be either moved or listed.
def check(postings, unowned, total, first_day):
    moved = Counter()
    for posting in postings:
        assert posting["posted_in"] == "2026-12", posting
        assert sum(line["amount"] for line in posting["lines"]) == 0, posting
        for line in posting["lines"][1:]:
            assert first_day(posting) < ended.get(line["department"], "2027"), posting
            moved[line["department"]] += line["amount"]
    assert sum(moved.values()) + sum(part["amount"] for part in unowned) == total


charged = Decimal(sum(cents)) / 100
check(corrections["entries"], corrections["unowned_charges"], charged, lambda entry: entry["date"])
check(
    corrections["budget_transfers"],
    corrections["unowned_budgets"],
    1500 * len(books["budgets"]),
    lambda transfer: transfer["month"] + "-01",
)

listed = {part["charge"] for part in corrections["unowned_charges"]}
assert listed


def other_entries(run):
    return [entry for entry in run["entries"] if entry["charge"] not in listed]


# A default owner takes all that was listed, and no other charge's entry changes. The second one
# merges into the first during the year.
for default_owner in [new[-1], new[299]]:
    books["default_owner"] = default_owner
    output = subprocess.check_output([os.environ["PROGRAM"]], input=json.dumps(books).encode())
    defaulted = json.loads(output, parse_float=Decimal)
    assert not defaulted["unowned_charges"]
    check(defaulted["entries"], [], charged, lambda entry: entry["date"])
    taken = {entry["charge"] for entry in defaulted["entries"] if entry["basis"] == "default_owner"}
    assert taken == listed
    assert other_entries(defaulted) == other_entries(corrections)
