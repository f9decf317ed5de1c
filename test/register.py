#!/usr/bin/env python3
# Runs the built program, $PROGRAM, with registers of 20,000 tapes that are all one family.
import os
import subprocess

TAPES = 20_000
LONGEST = 9999
SECONDS = 60  # Each command needs less than one.
serials = [f"T{n:05}" for n in range(TAPES)]


def write_dump(sections, last):
    with open("dump.txt", "w") as dump:
        for serial, section in zip(serials, sections):
            fields = f"{'RUN':17}T00000{section:04}0001000100 87073 00000 "
            ending = "EOF" if section == last else "EOV"
            dump.write(f"VOL1{serial}\nHDR1{fields}{0:06}\n{ending}1{fields}{7:06}\n")


# Each tape is a copy of the one before it in `line`. The first is a copy of `origin`.
def write_register(line, lost, origin=""):
    with open("tapes.csv", "w") as register:
        register.write("serial,state,copy_of\n")
        for serial, original in sorted(zip(line, [origin, *line])):
            register.write(f"{serial},{'lost' if serial in lost else ''},{original}\n")


def run(exit_code, *arguments):
    command = [os.environ["PROGRAM"], *arguments, "dump.txt", "-c", "catalog.csv", "-t", "tapes.csv"]
    result = subprocess.run(command, capture_output=True, text=True, timeout=SECONDS)
    assert result.returncode == exit_code, (result.returncode, result.stderr[:999])
    return result.stdout.splitlines(), result.stderr.splitlines()


def mounted():
    lines, _ = run(0, "mount", "--name", "RUN")
    return [line.split()[1] for line in lines[1:-2]]


with open("catalog.csv", "w") as catalog:
    catalog.write("name,date,blocks\n")

# Each of two sections is on half of the tapes, and the line of copies runs either way.
half = TAPES // 2
write_dump([1] * half + [2] * half, last=2)
for line in (serials, serials[::-1]):
    write_register(line, lost=set(serials[: half - 1]))
    assert mounted() == serials[half - 1 : half + 1]
    lines, _ = run(0, "inventory")
    assert lines[1].endswith(f"(also on {' '.join(serials[half + 1 :])})")

write_register(serials, lost=set(serials[half:]))
_, warnings = run(1, "mount", "--name", "RUN")
copies = ", ".join(f"{serial} is lost" for serial in serials[half:])
assert warnings[2] == f"  section 2 has no usable tape: {copies}"

write_register(serials, lost=set(), origin=serials[-1])
_, warnings = run(2, "inventory")
assert "loop" in warnings[0]

# The file has the most sections that a label can number, each on two tapes. Two more aren't dumped.
write_dump([1 + n // 2 for n in range(2 * LONGEST)], last=LONGEST)
write_register(serials, lost=set(serials[::2]))
assert mounted() == serials[1 : 2 * LONGEST : 2]

write_register(serials, lost=set(serials))
lines, warnings = run(1, "inventory")
assert lines[-1] == "0 complete, 1 unavailable, 0 broken, 0 missing"
assert sum("has no usable tape" in line for line in lines) == LONGEST
assert warnings == ["tapechain: the register names 2 tapes that no dump has: T19998, T19999"]
