#!/usr/bin/env python3
# Runs the built program, $PROGRAM, with registers of 20,000 tapes that are all one family.
from helpers import labels, run, serial, tape_of_each_row, write_dump, write_lines

TAPES = 20_000
LONGEST = 9999
INVENTORY = ("inventory", "-t", "tapes.csv")
MOUNT = ("mount", "--name", "RUN", "-t", "tapes.csv")
serials = [serial(n) for n in range(TAPES)]


# Each tape has one of these sections of RUN.
def write_sections(sections, last):
    write_dump(labels("RUN", 7, serials[0], section=n, is_last=n == last) for n in sections)


# Each tape is a copy of the one before it in `line`. The first is a copy of `origin`.
def write_register(line, lost, origin=""):
    pairs = sorted(zip(line, [origin, *line]))
    rows = (f"{tape},{'lost' if tape in lost else ''},{original}" for tape, original in pairs)
    write_lines("tapes.csv", ["serial,state,copy_of", *rows])


write_lines("catalog.csv", ["name,date,blocks"])

# Each of two sections is on half of the tapes, and the line of copies runs either way.
half = TAPES // 2
write_sections([1] * half + [2] * half, last=2)
for line in (serials, serials[::-1]):
    write_register(line, lost=set(serials[: half - 1]))
    assert tape_of_each_row(run(*MOUNT, exit_code=0).lines) == serials[half - 1 : half + 1]
    assert run(*INVENTORY, exit_code=0).lines[1].endswith(f"(also on {' '.join(serials[half + 1 :])})")

write_register(serials, lost=set(serials[half:]))
copies = ", ".join(f"{tape} is lost" for tape in serials[half:])
assert run(*MOUNT, exit_code=1).warnings[2] == f"  section 2 has no usable tape: {copies}"

write_register(serials, lost=set(), origin=serials[-1])
assert "loop" in run(*INVENTORY, exit_code=2).warnings[0]

# The file has the most sections that a label can number, each on two tapes. Two more aren't dumped.
write_sections([1 + n // 2 for n in range(2 * LONGEST)], last=LONGEST)
write_register(serials, lost=set(serials[::2]))
assert tape_of_each_row(run(*MOUNT, exit_code=0).lines) == serials[1 : 2 * LONGEST : 2]

write_register(serials, lost=set(serials))
result = run(*INVENTORY, exit_code=1)
assert result.lines[-1] == "0 complete, 1 unavailable, 0 broken, 0 missing"
assert sum("has no usable tape" in line for line in result.lines) == LONGEST
assert result.warnings == ["tapechain: the register names 2 tapes that no dump has: T19998, T19999"]
