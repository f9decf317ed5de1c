# How the scripts here write their inputs and run the built program, $PROGRAM.
import collections
import datetime
import os
import subprocess

TIME_LIMIT = 60  # Each command needs a few seconds at most.
DAY = datetime.date(1987, 3, 14)

# The seconds are the processor's, which hardly depend on what else the machine is doing.
Result = collections.namedtuple("Result", "exit_code lines warnings seconds")


# Returns a section's header and trailer. With `in_full`, a second label follows each of them.
def labels(name, blocks, file_set="", sequence=1, section=1, is_last=True, date=DAY, in_full=False):
    fields = f"{name:17}{file_set:6}{section:04}{sequence:04}000100 {date:%y%j} 00000 "
    ending = "EOF" if is_last else "EOV"
    header, trailer = f"HDR1{fields}{0:06}\n", f"{ending}1{fields}{blocks:06}\n"
    return f"{header}HDR2\n{trailer}{ending}2\n" if in_full else header + trailer


def serial(number):
    return f"T{number:05}"


def write_lines(path, lines):
    with open(path, "w") as file:
        file.writelines(f"{line}\n" for line in lines)


# Takes the labels of each tape, and numbers the tapes from 0.
def write_dump(tapes):
    with open("dump.txt", "w") as dump:
        dump.writelines(f"VOL1{serial(number)}\n{text}" for number, text in enumerate(tapes))


def processor_seconds():
    times = os.times()
    return times.children_user + times.children_system


# Runs a command on the dumps and catalog.csv, and checks its exit code if one is given.
def run(*arguments, dumps="dump.txt", exit_code=None):
    command = [os.environ["PROGRAM"], *arguments, dumps, "--catalog", "catalog.csv"]
    start = processor_seconds()
    result = subprocess.run(command, capture_output=True, text=True, timeout=TIME_LIMIT)
    seconds = processor_seconds() - start
    assert exit_code in (None, result.returncode), (result.returncode, result.stderr[:999])
    return Result(result.returncode, result.stdout.splitlines(), result.stderr.splitlines(), seconds)


# Takes a mounting list that has one row for each tape.
def tape_of_each_row(lines):
    return [line.split()[1] for line in lines[1:-2]]
