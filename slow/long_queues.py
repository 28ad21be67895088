#!/usr/bin/env python3
# Replays a minute of the slowest traffic for --queues through the built program, $PROGRAM, from a
# pipe. Checks that it keeps up, and that it takes no more memory than a second of that traffic.
# Use an optimized build. A development build has too little time to spare for the gate to run this.
import os
import random
import subprocess
import time

MOST = 2**32 - 1
IDS = range(MOST - 127, MOST + 1)

# Heavy, close weights are the slowest to share by. Half of the queues drop units, and the others
# have units that expire at the longest deadline.
with open("pon.conf", "w") as config:
    print("capacity", 128 * 10**6, file=config)
    for id in IDS:
        print(f"terminal {id} assured 100000 maximum {MOST} weight {65528 + id % 8}", file=config)

rng = random.Random(1)
SECOND = "".join(
    " ".join(f"{id}:{rng.randrange(MOST if id % 2 else 6 * 10**6)}" for id in IDS) + "\n"
    for _ in range(8000)
).encode()


def replay(seconds):
    """Returns how long it took, and its peak memory in KB."""
    command = [os.environ["PROGRAM"], "--queues", "pon.conf"]
    start = time.perf_counter()
    process = subprocess.Popen(command, stdin=subprocess.PIPE, stdout=subprocess.DEVNULL)
    for _ in range(seconds):
        process.stdin.write(SECOND)

    # This is read while it runs, since the figure from wait4 would include Python's memory.
    with open(f"/proc/{process.pid}/status") as status:
        [memory] = [int(line.split()[1]) for line in status if line.startswith("VmHWM:")]
    process.stdin.close()
    assert process.wait() == 0
    return time.perf_counter() - start, memory


(_, short_memory), (elapsed, long_memory) = replay(1), replay(60)
print(f"60 s of frames took {elapsed:.1f} s and {long_memory} KB, and 1 s took {short_memory} KB")
assert elapsed < 60 and long_memory < short_memory + 256
