#!/usr/bin/env python3
# Runs the built program, $PROGRAM, on many versions that share a name and a day, one to a tape.
# Each row of the catalog covers all of them, so work that grows with their square takes too long.
from helpers import labels, run, serial, tape_of_each_row, write_dump, write_lines

VERSIONS = 50_000


def write_catalog(totals):
    write_lines("catalog.csv", ["name,date,blocks", *(f"RUN,1987-03-14,{total}" for total in totals)])


# Version n is on tape n, which starts a set of its own, and it has n blocks.
write_dump(labels("RUN", n, serial(n)) for n in range(VERSIONS))

write_catalog(range(VERSIONS, 2 * VERSIONS))
assert run("inventory", exit_code=1).lines[-1] == f"0 complete, {VERSIONS:,} broken, 0 missing"

write_catalog(range(VERSIONS, 3 * VERSIONS))
assert run("inventory", exit_code=1).lines[-1] == f"0 complete, {VERSIONS:,} broken, {VERSIONS:,} missing"

write_catalog(range(2 * VERSIONS))
assert run("inventory", exit_code=1).lines[-1] == f"{VERSIONS:,} complete, 0 broken, {VERSIONS:,} missing"

write_catalog(range(VERSIONS))
assert run("inventory", exit_code=0).lines[-1] == f"{VERSIONS:,} complete, 0 broken, 0 missing"

# A row of the inventory asks for its own version alone.
write_lines("requests.csv", run("inventory", "--csv", exit_code=0).lines)
result = run("mount", "--requests", "requests.csv", exit_code=0)
assert tape_of_each_row(result.lines) == [serial(n) for n in range(VERSIONS)]

# A row of the catalog asks for them all, so each is refused, in twelve lines.
result = run("mount", "--requests", "catalog.csv", exit_code=1)
assert result.lines == [f"0 tapes to mount, for 0 of {VERSIONS:,} requests"]
assert result.warnings == result.warnings[:12] * VERSIONS
assert result.warnings[11] == f"  and {VERSIONS - 10:,} more, which the inventory lists"

# Each request gives a set, and no row does, so every missing row could be any request's file.
write_lines("requests.csv", ["name,set", *(f"RUN,{serial(n)}" for n in range(VERSIONS))])
write_catalog(range(2 * VERSIONS))
result = run("mount", "--requests", "requests.csv", exit_code=0)
assert result.lines[-1] == f"{VERSIONS:,} tapes to mount, for {VERSIONS:,} of {VERSIONS:,} requests"

rows = (f"RUN,1987-03-14,7,{n}" for n in range(2, VERSIONS + 1))
write_lines("catalog.csv", ["name,date,blocks,generation", *rows])
result = run("mount", "--requests", "requests.csv", exit_code=1)
assert result.lines == [f"0 tapes to mount, for 0 of {VERSIONS:,} requests"]
assert result.warnings[1::5] == [f"  RUN (date 1987-03-14, generation {VERSIONS})"] * VERSIONS
