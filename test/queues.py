#!/usr/bin/env python3
# Runs the built program, $PROGRAM, with --queues on 128 terminals, the largest numbers and the
# longest deadline, and compares all of its output with a model's. The grants have to be those that
# the program gives without --queues for the same requests, which test/limits.py checks.
import os
import random
import subprocess
from collections import Counter, deque
from fractions import Fraction

MOST = 2**32 - 1
IDS = range(MOST - 127, MOST + 1)
PROGRAM = os.environ["PROGRAM"]
COUNTS = ["arrived", "granted", "dropped", "expired", "queued"]


class Queue:
    def __init__(self, buffer, deadline):
        self.buffer, self.deadline = buffer, deadline
        self.batches, self.counts, self.waits, self.peak = deque(), Counter(), Counter(), 0

    def admit(self, frame, arrivals):
        """Returns the units that were dropped."""
        admitted = min(arrivals, self.buffer - self.counts["queued"])
        if admitted:
            self.batches.append((frame, admitted))
        self.counts.update(arrived=arrivals, queued=admitted, dropped=arrivals - admitted)
        self.peak = max(self.peak, self.counts["queued"])
        return arrivals - admitted

    def serve(self, frame, grant):
        """Returns the units that expired."""
        left, expired = grant, 0
        while left:
            arrived_in, units = self.batches.popleft()
            if units > left:
                self.batches.appendleft((arrived_in, units - left))
            self.waits[frame - arrived_in] += min(units, left)
            left -= min(units, left)
        while self.batches and frame - self.batches[0][0] >= self.deadline:
            expired += self.batches.popleft()[1]
        self.counts.update(granted=grant, expired=expired, queued=-grant - expired)
        return expired

    def summary(self):
        mean = longest = "none"
        if self.waits:
            exact = Fraction(sum(wait * n for wait, n in self.waits.items()), self.counts["granted"])
            mean = "%d.%02d" % divmod(int(exact * 100 + Fraction(1, 2)), 100)
            longest = max(self.waits)
        return f"{unit_counts([self])} peak={self.peak} mean_wait={mean} max_wait={longest}"


def unit_counts(queues):
    return " ".join(f"{name}={sum(queue.counts[name] for queue in queues)}" for name in COUNTS)


def listed(amounts, separator=",", with_zeros=False):
    return separator.join(f"{id}:{n}" for id, n in zip(IDS, amounts) if n or with_zeros)


def model_output(terminals, frames):
    queues, lines = [Queue(*terminal[3:]) for terminal in terminals], []
    plain = subprocess.Popen(
        [PROGRAM, "pon.conf"], stdin=subprocess.PIPE, stdout=subprocess.PIPE, text=True
    )
    for frame, arrivals in enumerate(frames, 1):
        dropped = [queue.admit(frame, n) for queue, n in zip(queues, arrivals)]
        print(listed((queue.counts["queued"] for queue in queues), " "), file=plain.stdin, flush=True)
        line = plain.stdout.readline().rstrip("\n")
        grants = [int(grant.split(":")[1]) for grant in line.split()[1].split(",")]
        expired = [queue.serve(frame, n) for queue, n in zip(queues, grants)]
        queued = listed((queue.counts["queued"] for queue in queues), with_zeros=True)
        lines.append(f"{line} queued={queued} dropped={listed(dropped)} expired={listed(expired)}\n")

    first, *rest = plain.communicate()[0].splitlines()
    lines.append(f"{first} {unit_counts(queues)}\n")
    return "".join(lines + [f"{line} {queue.summary()}\n" for line, queue in zip(rest, queues)])


def check(capacity, terminals, frames, ranging_line=""):
    """Returns the output. A terminal is (assured, maximum, weight, buffer, deadline)."""
    with open("pon.conf", "w") as config:
        print("capacity", capacity, file=config)
        print(ranging_line, file=config)
        for id, terminal in zip(IDS, terminals):
            fields = zip(["assured", "maximum", "weight", "buffer", "deadline"], terminal)
            print("terminal", id, *(f"{name} {n}" for name, n in fields), file=config)

    recording = "\ufeff" + "\r\n".join(listed(frame, " ", with_zeros=True) for frame in frames)
    with open("frames", "wb") as file:
        file.write(recording.encode())

    expected = model_output(terminals, frames)
    for options in [[], ["--pace"]]:
        with open("frames") as file:
            for source in [{"stdin": file}, {"input": recording.encode()}]:
                output = subprocess.check_output([PROGRAM, "--queues", *options, "pon.conf"], **source)
                assert output.decode() == expected, (options, list(source))
    return expected


# Every terminal is in every list that it can be, with long numbers, which makes the longest line.
output = check(MOST, [(0, MOST, 1, 3 * 10**9, 1)] * 128, [[15 * 10**8] * 128] + [[MOST] * 128] * 3)
assert max(map(len, output.splitlines())) > 12_000

# These files are large enough that several cores would share them without --queues.
rng = random.Random(1)
for capacity in [19440, MOST]:
    share = capacity // 128
    terminals = []
    for _ in IDS:
        assured = rng.choice([0, rng.randrange(share)])
        maximum = rng.choice([assured, share, MOST])
        buffer = rng.choice([0, rng.randrange(20 * share), MOST, MOST, MOST])
        deadline = rng.choice([0, rng.randrange(1000), 1000, 1000])
        terminals.append((assured, maximum, rng.choice([1, 7, 65535]), buffer, deadline))

    loads = [4 * share] * 1300 + [1] * 1000 + [MOST] * 5 + [share] * 200
    output = check(capacity, terminals, [[rng.randrange(load) for _ in IDS] for load in loads])
    assert os.path.getsize("frames") > 1 << 20 and "max_wait=1000" in output

# Ranging frames leave just the assured rates, which changes what waits and what's lost.
spare = MOST - sum(terminal[0] for terminal in terminals)
frames = [[rng.randrange(2 * share) for _ in IDS] for _ in range(300)]
ranged = check(MOST, terminals, frames, f"ranging {spare} every 3")
assert os.path.getsize("frames") > 1 << 19 and ranged != check(MOST, terminals, frames)
