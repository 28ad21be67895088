#!/usr/bin/env python3
# Checks that the built program, $PROGRAM, uses the heap no more for a long replay than for a short
# one, however the frames arrive. The proof about the heap leaves out reading and writing, and a
# simulated machine allocates for each read itself, so this has Callgrind count the real calls.
import os
import random
import re
import shutil
import subprocess
import sys

from harness import finish, from_file, from_pipe, start, write_config

# Buffers grow a few times, and just when depends on timing. Each long replay has at least 25 more
# reads, sleeps or blocks than the short one, so a call for each of those is well over this.
SLACK = 10

if not shutil.which("valgrind"):
    with open(os.environ["SKIP_FILE"], "w") as reason:
        print("valgrind isn't installed", file=reason)
    sys.exit()

CALLGRIND = [
    "valgrind",
    "--log-file=valgrind.log",
    "--tool=callgrind",
    "--fair-sched=yes",
    "--compress-strings=no",
    "--callgrind-out-file=calls",
]

# These are Stet's malloc, realloc and free. They leave out the runtime's separate heap, which it
# uses each second once there are threads, whatever the program does.
HEAP_CALL = re.compile(r"^cfn=rt\.caller_of_here_(?:allocate|reserve|free).*\ncalls=(\d+)", re.M)

# The lines are padded, so that a few hundred of them fill many reads and blocks.
LINE_BYTES = 16 * 1024

rng = random.Random(1)
LINES = [" ".join(f"{id}:{rng.randrange(600)}" for id in range(128)) for _ in range(10)]


def write_terminals(count):
    write_config(19440, {id: (50, 400, id % 8 + 1) for id in range(count)})


def frames(count):
    return [LINES[n % len(LINES)].ljust(LINE_BYTES - 1).encode() + b"\n" for n in range(count)]


def heap_calls(result):
    code, _, message = result
    assert code == 0, message
    with open("calls") as profile:
        return sum(map(int, HEAP_CALL.findall(profile.read())))


def calls_for(count, source=from_file, cores=1, **how):
    reports = b"".join(frames(count))
    result = source(reports, cores=cores, under=CALLGRIND, stdout=subprocess.DEVNULL, **how)
    return heap_calls(result)


def live_calls_for(count):
    process = start(cores=1, under=CALLGRIND)
    for line in frames(count):
        process.stdin.write(line)
        process.stdin.flush()
        assert process.stdout.readline().startswith(b"frame=")
    return heap_calls(finish(process))


def check(name, replay, short, long, **how):
    few, many = replay(short, **how), replay(long, **how)
    print(f"{name}: {few} calls for {short} frames, and {many} for {long}")
    assert many <= few + SLACK


# Reading a line of the configuration does allocate, which shows that the calls are being counted.
write_terminals(0)
without_terminals = calls_for(0)
write_terminals(128)
assert calls_for(0) >= without_terminals + 128

check("a live pipe", live_calls_for, 10, 60)
check("a full pipe", calls_for, 20, 200, source=from_pipe)
check("paced", calls_for, 10, 60, options=["--pace", "--period", "30ms"])
check("blocks on one core", calls_for, 64, 512)
check("blocks on two cores", calls_for, 64, 512, cores=2)
check("after a header", calls_for, 20, 200, header=b"header\n")
check("queues from a file", calls_for, 200, 1200, options=["--queues"])
