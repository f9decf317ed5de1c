#!/usr/bin/env python3
# Runs the built program, $PROGRAM, with many requests for one file that's on many tapes.
import collections
import os
import subprocess

TAPES = 5000
Result = collections.namedtuple("Result", "exit_code lines warnings seconds")


def labels(ending, name, section, sequence, blocks):
    fields = f"{name:17}{'':6}{section:04}{sequence:04}000100 87073 00000 "
    return f"HDR1{fields}{0:06}\n{ending}1{fields}{blocks:06}\n"


def write(name, lines):
    with open(name, "w") as file:
        file.writelines(f"{line}\n" for line in lines)


def write_dump(tapes):
    write("dump.txt", (f"VOL1T{n:05}\n{text}" for n, text in enumerate(tapes)))


# The seconds are the processor's, which hardly depend on what else the machine is doing.
def mount(requests, *options):
    write("requests.csv", requests)
    command = [os.environ["PROGRAM"], "mount", "dump.txt", "-c", "catalog.csv", "-r", "requests.csv"]
    before = os.times()
    result = subprocess.run([*command, *options], capture_output=True, text=True)
    after = os.times()
    seconds = after.children_user + after.children_system
    seconds -= before.children_user + before.children_system
    return Result(result.returncode, result.stdout.splitlines(), result.stderr.splitlines(), seconds)


def costs_about(result, seconds):
    return result.seconds < 3 * seconds + 0.5


# Each tape holds the same SETUP and a run of its own, and the catalog has both rows for each tape.
write_dump(labels("EOF", "SETUP", 1, 1, 5) + labels("EOF", f"RUN{n}", 1, 2, 9) for n in range(TAPES))
rows = [row for n in range(TAPES) for row in ("SETUP,1987-03-14,5", f"RUN{n},1987-03-14,9")]
catalog = ["name,date,blocks", *rows]
write("catalog.csv", catalog)
once, again = mount(dict.fromkeys(catalog)), mount(catalog)
assert (again.exit_code, again.lines[:-1], again.warnings) == (0, once.lines[:-1], [])
assert again.lines[-1] == f"{TAPES:,} tapes to mount, for {len(rows):,} of {len(rows):,} requests"
assert costs_about(again, once.seconds), (again.seconds, once.seconds)
