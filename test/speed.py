#!/usr/bin/env python3
# Checks that a busy map of changes doesn't slow the built program, $PROGRAM, out of proportion.
# It compares the CPU times of two runs, so the machine's speed doesn't matter.
import json
import os
import resource
import subprocess
from datetime import date, timedelta


def day(number):
    return str(date(2026, 1, 1) + timedelta(number))


def cpu_seconds():
    usage = resource.getrusage(resource.RUSAGE_CHILDREN)
    return usage.ru_utime + usage.ru_stime


# Returns the best of three times.
def run(books):
    with open("books.json", "w") as file:
        json.dump({"first_open_month": "2027-01"} | books, file)
    times = []
    for _ in range(3):
        before = cpu_seconds()
        subprocess.run([os.environ["PROGRAM"], "books.json"], check=True, stdout=subprocess.PIPE)
        times.append(cpu_seconds() - before)
    return min(times)


def expect_about_as_fast(what, seconds, plain_seconds):
    assert seconds < 3 * plain_seconds + 0.1, f"{what}: {seconds:.2f} s, not {plain_seconds:.2f} s"


def charges(count):
    return [
        {"id": f"c{n}", "date": "2026-12-15", "department": "Central", "amount": 0.73}
        for n in range(count)
    ]


# Central is shared out over 200 cost centers, and 50 of them merge later, each on its own day.
def test_later_mergers():
    centers = [f"center{n}" for n in range(200)]
    split = {"type": "split", "on": day(0), "from": "Central", "into": dict.fromkeys(centers, 0.5)}
    mergers = [
        {"type": "merge", "on": day(1 + n), "from": [centers[n]], "into": centers[100 + n]}
        for n in range(50)
    ]
    books = {"departments": dict.fromkeys(["Central"] + centers, {}), "charges": charges(3000)}
    expect_about_as_fast(
        "50 later mergers",
        run(books | {"changes": [split] + mergers}),
        run(books | {"changes": [split]}),
    )


test_later_mergers()
