#!/usr/bin/env python3
# Posts a million charges through the built program, $PROGRAM, and runs it again after a late move.
# It compares the CPU times of two runs, so the machine's speed doesn't matter.
import json
import os
import resource
import subprocess

charge_count = 1_000_000
sender_count = 1000
shares = {"East": 33.33, "North": 16.67, "South": 50}
charges = [
    {
        "id": f"c{n}",
        "date": f"2026-{1 + n % 7:02}-{1 + n % 27:02}",
        "department": "Sales",
        "amount": (100 + n % 997) / 100,
        "sender": f"p{n % sender_count}",
    }
    for n in range(charge_count)
]
books = json.dumps({
    "first_open_month": "2026-08",
    "departments": dict.fromkeys(["Sales", *shares], {}),
    "changes": [{"type": "split", "on": "2026-01-01", "from": "Sales", "into": shares}],
    "charges": charges,
    "budgets": [{"department": "Sales", "month": "2026-01", "amount": 1_000_000}],
}).encode()


def cpu_seconds():
    usage = resource.getrusage(resource.RUSAGE_CHILDREN)
    return usage.ru_utime + usage.ru_stime


# Returns the time, and the output as it was printed.
def run(staff, posted):
    more = b', "staff": %s, "posted": [%s]}' % (json.dumps(staff).encode(), b",".join(posted))
    before = cpu_seconds()
    output = subprocess.check_output([os.environ["PROGRAM"]], input=books[:-1] + more)
    return cpu_seconds() - before, output


first_seconds, first = run({}, [])
late_move = {"p7": [{"on": "2026-01-01", "to": "South"}]}
seconds, second = run(late_move, [first])
assert seconds < 4 * first_seconds, f"{seconds:.1f} s, where a first run took {first_seconds:.1f} s"

# With one split, the move shifts nobody else's part by more than a cent.
corrections = json.loads(second)
moved = [charge["id"] for charge in charges if charge["sender"] == "p7"]
assert [entry["charge"] for entry in corrections["entries"]] == moved
assert len(corrections["budget_transfers"]) == 1
assert 1 <= len(corrections["adjustments"]) <= 7

_, third = run(late_move, [first, second])
assert not any(json.loads(third).values()), third[:1000]
