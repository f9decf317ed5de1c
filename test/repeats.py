#!/usr/bin/env python3
# Runs the built program, $PROGRAM, with many requests for one file that's on many tapes.
from helpers import labels, run, serial, write_dump, write_lines

TAPES = 5000


def mount(requests, *options):
    write_lines("requests.csv", requests)
    return run("mount", "-r", "requests.csv", *options)


def costs_about(result, seconds):
    return result.seconds < 3 * seconds + 0.5


# Each tape holds the same SETUP and a run of its own, and the catalog has both rows for each tape.
write_dump(labels("SETUP", 5) + labels(f"RUN{n}", 9, sequence=2) for n in range(TAPES))
rows = [row for n in range(TAPES) for row in ("SETUP,1987-03-14,5", f"RUN{n},1987-03-14,9")]
catalog = ["name,date,blocks", *rows]
write_lines("catalog.csv", catalog)
once, again = mount(dict.fromkeys(catalog)), mount(catalog)
assert (again.exit_code, again.lines[:-1], again.warnings) == (0, once.lines[:-1], [])
assert again.lines[-1] == f"{TAPES:,} tapes to mount, for {len(rows):,} of {len(rows):,} requests"
assert costs_about(again, once.seconds), (again.seconds, once.seconds)


def copies(tapes):
    return [labels("X", 5)] * tapes


def rivals(tapes):
    return [labels("X", n) for n in range(tapes)]


def sections(tapes, sequence=1):
    return [labels("X", 1, sequence=sequence, section=n, is_last=n == tapes) for n in range(1, tapes + 1)]


def two_versions(tapes):
    return sections(tapes) + sections(tapes, sequence=2)


# Whatever the answer is, asking again has to cost about what it does for a file on two tapes, and
# add no more text. Each request is made from its number, and `says` is in the answer to it.
def check_repeats(says, layout, *options, rows=(), request="X,,"):
    def ask(tapes, times):
        write_dump(layout(tapes))
        write_lines("catalog.csv", ["name,date,blocks", *rows])
        write_lines("lost.csv", ["serial,state,copy_of", *(f"{serial(n)},lost," for n in range(tapes))])
        requests = (request.format(TAPES + 1 + n) for n in range(times))
        return mount(["name,generation,blocks", *requests], *options)

    once = ask(TAPES, 1)
    assert says in "\n".join(once.warnings + once.lines[-1:]), (says, once.warnings[:2])

    # The smaller number comes first, so that a program that copies the file fails before it has
    # used up the memory.
    for times in (1000, 100_000):
        small, large = ask(2, times), ask(TAPES, times)
        assert (large.exit_code, large.lines[:-1]) == (once.exit_code, once.lines[:-1]), says
        assert costs_about(large, once.seconds + small.seconds), (says, large.seconds, small.seconds)
        added = large.warnings[len(once.warnings) :]
        assert len(added) <= len(small.warnings) and all(len(line) < 200 for line in added), says


for layout in (sections, copies):
    check_repeats("1 of 1 request", layout)
    check_repeats("1 of 1 request", layout, "--max-tapes", "999999")
    check_repeats("is unavailable", layout, "--tapes", "lost.csv")
    check_repeats("is broken", layout, rows=["X,1987-03-14,999999"])
    check_repeats("blocks, not", layout, request="X,,{}")
    check_repeats("a newer file", layout, rows=["X,1988-01-10,5"], request="X,1,")

check_repeats("put off", sections, "--max-tapes", "1")
check_repeats("is broken", rivals)
check_repeats("which of these", two_versions)
