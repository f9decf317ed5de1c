#!/usr/bin/env python3
# Runs the built program, $PROGRAM, on many versions that share a name and a day, one to a tape.
# Each row of the catalog covers all of them, so work that grows with their square takes too long.
import os
import subprocess

VERSIONS = 50_000
SECONDS = 60  # Each command needs less than one.


def write_catalog(totals):
    with open("catalog.csv", "w") as catalog:
        catalog.write("name,date,blocks\n")
        catalog.writelines(f"RUN,1987-03-14,{total}\n" for total in totals)


def run(exit_code, *arguments):
    command = [os.environ["PROGRAM"], *arguments, "dump.txt", "--catalog", "catalog.csv"]
    result = subprocess.run(command, capture_output=True, text=True, timeout=SECONDS)
    assert result.returncode == exit_code, (result.returncode, result.stderr[:999])
    return result.stdout.splitlines(), result.stderr.splitlines()


# Version n is on tape n, which starts a set of its own, and it has n blocks.
with open("dump.txt", "w") as dump:
    for n in range(VERSIONS):
        fields = f"{'RUN':17}T{n:05}00010001000100 87073 00000 "
        dump.write(f"VOL1T{n:05}\nHDR1{fields}{0:06}\nEOF1{fields}{n:06}\n")

write_catalog(range(VERSIONS, 2 * VERSIONS))
lines, _ = run(1, "inventory")
assert lines[-1] == f"0 complete, {VERSIONS:,} broken, 0 missing"

write_catalog(range(VERSIONS, 3 * VERSIONS))
lines, _ = run(1, "inventory")
assert lines[-1] == f"0 complete, {VERSIONS:,} broken, {VERSIONS:,} missing"

write_catalog(range(2 * VERSIONS))
lines, _ = run(1, "inventory")
assert lines[-1] == f"{VERSIONS:,} complete, 0 broken, {VERSIONS:,} missing"

write_catalog(range(VERSIONS))
lines, _ = run(0, "inventory")
assert lines[-1] == f"{VERSIONS:,} complete, 0 broken, 0 missing"

# A row of the inventory asks for its own version alone.
lines, _ = run(0, "inventory", "--csv")
with open("requests.csv", "w") as requests:
    requests.writelines(f"{line}\n" for line in lines)
lines, _ = run(0, "mount", "--requests", "requests.csv")
assert [line.split()[1] for line in lines[1:-2]] == [f"T{n:05}" for n in range(VERSIONS)]

# A row of the catalog asks for them all, so each is refused, in twelve lines.
lines, warnings = run(1, "mount", "--requests", "catalog.csv")
assert lines == [f"0 tapes to mount, for 0 of {VERSIONS:,} requests"]
assert warnings == warnings[:12] * VERSIONS
assert warnings[11] == f"  and {VERSIONS - 10:,} more, which the inventory lists"

# Each request gives a set, and no row does, so every missing row could be any request's file.
with open("requests.csv", "w") as requests:
    requests.write("name,set\n")
    requests.writelines(f"RUN,T{n:05}\n" for n in range(VERSIONS))
write_catalog(range(2 * VERSIONS))
lines, _ = run(0, "mount", "--requests", "requests.csv")
assert lines[-1] == f"{VERSIONS:,} tapes to mount, for {VERSIONS:,} of {VERSIONS:,} requests"

with open("catalog.csv", "w") as catalog:
    catalog.write("name,date,blocks,generation\n")
    catalog.writelines(f"RUN,1987-03-14,7,{n}\n" for n in range(2, VERSIONS + 1))
lines, warnings = run(1, "mount", "--requests", "requests.csv")
assert lines == [f"0 tapes to mount, for 0 of {VERSIONS:,} requests"]
assert warnings[1::5] == [f"  RUN (date 1987-03-14, generation {VERSIONS})"] * VERSIONS
