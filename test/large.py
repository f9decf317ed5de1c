#!/usr/bin/env python3
# Runs the built program, $PROGRAM, on 20,000 dumps with some 200,000 files. One file has the most
# sections that a label can number, and one name is rewritten on every day for 27 years.
import csv
import datetime
import os
import subprocess

SETS = 5000
FILES_IN_A_SET = 40
LONGEST = 9999


def labels(ending, name, file_set, section, sequence, date, blocks):
    fields = f"{name:17}{file_set:6}{section:04}{sequence:04}000100 {date:%y%j} 00000 "
    return f"HDR1{fields}{0:06}\nHDR2\n{ending}1{fields}{blocks:06}\n{ending}2\n"


def write_tape(serial, text):
    with open(f"dumps/{serial}.txt", "w") as dump:
        dump.write(f"VOL1{serial}\n{text}")


def result_of(*arguments):
    command = [os.environ["PROGRAM"], *arguments, "dumps", "--catalog", "catalog.csv"]
    return subprocess.run(command, capture_output=True, text=True)


def run(*arguments):
    result = result_of(*arguments)
    assert (result.returncode, result.stderr) == (0, ""), (result.returncode, result.stderr[:999])
    return result.stdout.splitlines()


os.mkdir("dumps")
start = datetime.date(1970, 1, 1)
catalog = [("LONGEST", start, LONGEST * 999_999)]
tapes = [f"L{LONGEST - index:05}" for index in range(LONGEST)]
for index, serial in enumerate(tapes):
    ending = "EOF" if index == LONGEST - 1 else "EOV"
    write_tape(serial, labels(ending, "LONGEST", tapes[0], index + 1, 1, start, 999_999))

for number in range(SETS):
    first, second = f"S{number:04}B", f"S{number:04}A"
    day, next_day = (start + datetime.timedelta(2 * number + offset) for offset in (0, 1))
    text = ""
    for sequence in range(1, FILES_IN_A_SET):
        name = "DAILY" if sequence == 1 else f"RUN{number}.{sequence}"
        text += labels("EOF", name, first, 1, sequence, day, sequence)
        catalog.append((name, day, sequence))

    write_tape(first, text + labels("EOV", "DAILY", first, 1, FILES_IN_A_SET, next_day, 30))
    write_tape(second, labels("EOF", "DAILY", first, 2, FILES_IN_A_SET, next_day, 12))
    catalog.append(("DAILY", next_day, 42))
    tapes += [first, second]

with open("catalog.csv", "w", newline="") as file:
    csv.writer(file).writerows([("name", "date", "blocks"), *catalog])

assert run("inventory")[-1] == f"{len(catalog):,} complete, 0 broken, 0 missing"
assert len(run("inventory", "--csv")) == len(catalog) + 1

# A catalog is also a request for every file in it.
lines = run("mount", "--requests", "catalog.csv")
assert lines[-1] == f"{len(tapes):,} tapes to mount, for {len(catalog):,} of {len(catalog):,} requests"
assert [line.split()[1] for line in lines[1:-2] if not line[:5].isspace()] == tapes
assert run("mount", "--requests", "catalog.csv", "--max-tapes", "999999") == lines

# One limit falls inside the longest file, which is first. The other falls between a set's two tapes.
for limit, shown, met in [
    (LONGEST - 1, 0, 0),
    (LONGEST + 201, LONGEST + 201, 1 + 101 * FILES_IN_A_SET - 1),
]:
    result = result_of("mount", "--requests", "catalog.csv", "--max-tapes", str(limit))
    *table, last = result.stdout.splitlines()
    put_off = catalog[met:]
    assert result.returncode == 1
    assert last == f"{shown:,} tapes to mount, for {met:,} of {len(catalog):,} requests, {len(put_off):,} put off"
    assert [line.split()[1] for line in table[1:-1] if not line[:5].isspace()] == tapes[:shown]
    assert result.stderr.splitlines() == [
        f"tapechain: put off {name} (date {day}): it's beyond the limit of {limit:,} tapes"
        for name, day, _ in put_off
    ]
