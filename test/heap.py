#!/usr/bin/env python3
# Checks that the built program, $PROGRAM, uses the heap no more for a long replay than for a short
# one, however the frames arrive. The proof about the heap leaves out reading and writing, and a
# simulated machine allocates for each read itself, so this has Callgrind count the real calls.
import os
import random
import re
import shutil
import subprocess
import sys

# Buffers grow a few times, and just when depends on timing. Each long replay has at least 25 more
# reads, sleeps or blocks than the short one, so a call for each of those is well over this.
SLACK = 10

if not shutil.which("valgrind"):
    with open(os.environ["SKIP_FILE"], "w") as reason:
        print("valgrind isn't installed", file=reason)
    sys.exit()

CALLGRIND = [
    "valgrind",
    "--log-file=valgrind.log",
    "--tool=callgrind",
    "--fair-sched=yes",
    "--compress-strings=no",
    "--callgrind-out-file=calls",
]

# These are Stet's malloc, realloc and free. They leave out the runtime's separate heap, which it
# uses each second once there are threads, whatever the program does.
HEAP_CALL = re.compile(r"^cfn=rt\.caller_of_here_(?:allocate|reserve|free).*\ncalls=(\d+)", re.M)

# The lines are padded, so that a few hundred of them fill many reads and blocks.
LINE_BYTES = 16 * 1024

rng = random.Random(1)
LINES = [" ".join(f"{id}:{rng.randrange(600)}" for id in range(128)) for _ in range(10)]


def write_config(terminals):
    with open("pon.conf", "w") as config:
        print("capacity 19440", file=config)
        for id in range(terminals):
            print(f"terminal {id} assured 50 maximum 400 weight {id % 8 + 1}", file=config)


def frames(count):
    return [LINES[n % len(LINES)].ljust(LINE_BYTES - 1) + "\n" for n in range(count)]


def start(stdin, stdout=subprocess.DEVNULL, options=(), cores=1):
    return subprocess.Popen(
        [*CALLGRIND, os.environ["PROGRAM"], *options, "pon.conf"],
        stdin=stdin,
        stdout=stdout,
        text=True,
        env={**os.environ, "STET_CORES": str(cores)},
    )


def heap_calls(process):
    assert process.wait() == 0
    with open("calls") as profile:
        return sum(map(int, HEAP_CALL.findall(profile.read())))


def from_file(count, header="", **how):
    with open("frames", "w") as file:
        file.writelines([header, *frames(count)])
    with open("frames", "rb", buffering=0) as file:
        file.read(len(header))
        return heap_calls(start(file, **how))


def from_full_pipe(count):
    process = start(subprocess.PIPE)
    process.communicate("".join(frames(count)))
    return heap_calls(process)


def from_live_pipe(count):
    process = start(subprocess.PIPE, stdout=subprocess.PIPE)
    for line in frames(count):
        print(line, end="", file=process.stdin, flush=True)
        assert process.stdout.readline().startswith("frame=")
    process.communicate()
    return heap_calls(process)


def check(name, replay, short, long):
    few, many = replay(short), replay(long)
    print(f"{name}: {few} calls for {short} frames, and {many} for {long}")
    assert many <= few + SLACK


# Reading a line of the configuration does allocate, which shows that the calls are being counted.
write_config(terminals=0)
without_terminals = from_file(0)
write_config(terminals=128)
assert from_file(0) >= without_terminals + 128

check("a live pipe", from_live_pipe, 10, 60)
check("a full pipe", from_full_pipe, 20, 200)
check("paced", lambda count: from_file(count, options=["--pace", "--period", "30ms"]), 10, 60)
check("blocks on one core", from_file, 64, 512)
check("blocks on two cores", lambda count: from_file(count, cores=2), 64, 512)
check("after a header", lambda count: from_file(count, header="header\n"), 20, 200)
check("queues from a file", lambda count: from_file(count, options=["--queues"]), 200, 1200)
