#!/usr/bin/env python3
# Runs the built program, $PROGRAM, on 20,000 dumps with some 200,000 files. One file has the most
# sections that a label can number, and one name is rewritten on every day for 27 years.
import csv
import datetime
import functools
import os

import helpers
from helpers import run

SETS = 5000
FILES_IN_A_SET = 40
LONGEST = 9999

labels = functools.partial(helpers.labels, in_full=True)


def write_tape(serial, text):
    with open(f"dumps/{serial}.txt", "w") as dump:
        dump.write(f"VOL1{serial}\n{text}")


def run_without_warnings(*arguments):
    result = run(*arguments, dumps="dumps", exit_code=0)
    assert result.warnings == [], result.warnings[:9]
    return result.lines


# A tape is named on the first of its rows.
def mounted(lines):
    return [line.split()[1] for line in lines[1:-2] if not line[:5].isspace()]


os.mkdir("dumps")
start = datetime.date(1970, 1, 1)
catalog = [("LONGEST", start, LONGEST * 999_999)]
tapes = [f"L{LONGEST - index:05}" for index in range(LONGEST)]
for index, serial in enumerate(tapes):
    is_last = index == LONGEST - 1
    write_tape(serial, labels("LONGEST", 999_999, tapes[0], section=index + 1, is_last=is_last, date=start))

for number in range(SETS):
    first, second = f"S{number:04}B", f"S{number:04}A"
    day, next_day = (start + datetime.timedelta(2 * number + offset) for offset in (0, 1))
    text = ""
    for sequence in range(1, FILES_IN_A_SET):
        name = "DAILY" if sequence == 1 else f"RUN{number}.{sequence}"
        text += labels(name, sequence, first, sequence, date=day)
        catalog.append((name, day, sequence))

    write_tape(first, text + labels("DAILY", 30, first, FILES_IN_A_SET, is_last=False, date=next_day))
    write_tape(second, labels("DAILY", 12, first, FILES_IN_A_SET, section=2, date=next_day))
    catalog.append(("DAILY", next_day, 42))
    tapes += [first, second]

with open("catalog.csv", "w", newline="") as file:
    csv.writer(file).writerows([("name", "date", "blocks"), *catalog])

assert run_without_warnings("inventory")[-1] == f"{len(catalog):,} complete, 0 broken, 0 missing"
assert len(run_without_warnings("inventory", "--csv")) == len(catalog) + 1

# A catalog is also a request for every file in it.
lines = run_without_warnings("mount", "--requests", "catalog.csv")
assert lines[-1] == f"{len(tapes):,} tapes to mount, for {len(catalog):,} of {len(catalog):,} requests"
assert mounted(lines) == tapes
assert run_without_warnings("mount", "--requests", "catalog.csv", "--max-tapes", "999999") == lines

# One limit falls inside the longest file, which is first. The other falls between a set's two tapes.
for limit, shown, met in [
    (LONGEST - 1, 0, 0),
    (LONGEST + 201, LONGEST + 201, 1 + 101 * FILES_IN_A_SET - 1),
]:
    result = run("mount", "--requests", "catalog.csv", "--max-tapes", str(limit), dumps="dumps", exit_code=1)
    put_off = catalog[met:]
    assert result.lines[-1] == f"{shown:,} tapes to mount, for {met:,} of {len(catalog):,} requests, {len(put_off):,} put off"
    assert mounted(result.lines) == tapes[:shown]
    assert result.warnings == [
        f"tapechain: put off {name} (date {day}): it's beyond the limit of {limit:,} tapes"
        for name, day, _ in put_off
    ]
