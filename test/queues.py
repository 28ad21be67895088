#!/usr/bin/env python3
# Runs the built program, $PROGRAM, with --queues on 128 terminals, the largest numbers and the
# longest deadline, and compares all of its output with a model's. The grants have to be those that
# the program gives without --queues for the same requests, which test/limits.py checks.
import os
import random
from collections import Counter, deque
from fractions import Fraction

from harness import LONG_IDS, MOST, by_long_id, grants_in, write_config
from harness import finish, from_file, from_pipe, start
from model import listed

COUNTS = ["arrived", "granted", "dropped", "expired", "queued"]


class Queue:
    def __init__(self, buffer, deadline):
        self.buffer, self.deadline = buffer, deadline
        self.batches, self.counts, self.waits, self.peak = deque(), Counter(), Counter(), 0

    def admit(self, frame, arrivals):
        """Returns the units that were dropped."""
        admitted = min(arrivals, self.buffer - self.counts["queued"])
        if admitted:
            self.batches.append((frame, admitted))
        self.counts.update(arrived=arrivals, queued=admitted, dropped=arrivals - admitted)
        self.peak = max(self.peak, self.counts["queued"])
        return arrivals - admitted

    def serve(self, frame, grant):
        """Returns the units that expired."""
        left, expired = grant, 0
        while left:
            arrived_in, units = self.batches.popleft()
            if units > left:
                self.batches.appendleft((arrived_in, units - left))
            self.waits[frame - arrived_in] += min(units, left)
            left -= min(units, left)
        while self.batches and frame - self.batches[0][0] >= self.deadline:
            expired += self.batches.popleft()[1]
        self.counts.update(granted=grant, expired=expired, queued=-grant - expired)
        return expired

    def summary(self):
        mean = longest = "none"
        if self.waits:
            exact = Fraction(sum(wait * n for wait, n in self.waits.items()), self.counts["granted"])
            mean = "%d.%02d" % divmod(int(exact * 100 + Fraction(1, 2)), 100)
            longest = max(self.waits)
        return f"{unit_counts([self])} peak={self.peak} mean_wait={mean} max_wait={longest}"


def unit_counts(queues):
    return " ".join(f"{name}={sum(queue.counts[name] for queue in queues)}" for name in COUNTS)


def without_zeros(amounts):
    return {id: n for id, n in by_long_id(amounts).items() if n}


def model_output(terminals, frames):
    queues, lines = [Queue(*terminal[3:]) for terminal in terminals], []
    plain = start()
    for frame, arrivals in enumerate(frames, 1):
        dropped = without_zeros([queue.admit(frame, n) for queue, n in zip(queues, arrivals)])
        requests = without_zeros(queue.counts["queued"] for queue in queues)
        plain.stdin.write(listed(requests, " ").encode() + b"\n")
        plain.stdin.flush()
        line = plain.stdout.readline().decode().rstrip("\n")
        grants = grants_in(line)
        expired = without_zeros([queue.serve(frame, n) for queue, n in zip(queues, grants)])
        queued = listed(by_long_id(queue.counts["queued"] for queue in queues))
        lines.append(f"{line} queued={queued} dropped={listed(dropped)} expired={listed(expired)}\n")

    _, summary, _ = finish(plain)
    first, *rest = summary.splitlines()
    lines.append(f"{first} {unit_counts(queues)}\n")
    return "".join(lines + [f"{line} {queue.summary()}\n" for line, queue in zip(rest, queues)])


def check(capacity, terminals, frames, ranging=None):
    """Returns the output. A terminal is (assured, maximum, weight, buffer, deadline)."""
    write_config(capacity, by_long_id(terminals), ranging)
    reports = "\ufeff" + "\r\n".join(listed(by_long_id(frame), " ") for frame in frames)
    expected = model_output(terminals, frames)
    for options in [[], ["--pace"]]:
        for source in [from_file, from_pipe]:
            result = source(reports.encode(), ["--queues", *options])
            assert result == (0, expected, ""), (options, source.__name__)
    return expected


# Every terminal is in every list that it can be, with long numbers, which makes the longest line.
output = check(MOST, [(0, MOST, 1, 3 * 10**9, 1)] * 128, [[15 * 10**8] * 128] + [[MOST] * 128] * 3)
assert max(map(len, output.splitlines())) > 12_000

# These files are large enough that several cores would share them without --queues.
rng = random.Random(1)
for capacity in [19440, MOST]:
    share = capacity // 128
    terminals = []
    for _ in LONG_IDS:
        assured = rng.choice([0, rng.randrange(share)])
        maximum = rng.choice([assured, share, MOST])
        buffer = rng.choice([0, rng.randrange(20 * share), MOST, MOST, MOST])
        deadline = rng.choice([0, rng.randrange(1000), 1000, 1000])
        terminals.append((assured, maximum, rng.choice([1, 7, 65535]), buffer, deadline))

    loads = [4 * share] * 1300 + [1] * 1000 + [MOST] * 5 + [share] * 200
    output = check(capacity, terminals, [[rng.randrange(load) for _ in LONG_IDS] for load in loads])
    assert os.path.getsize("frames") > 1 << 20 and "max_wait=1000" in output

# Ranging frames leave just the assured rates, which changes what waits and what's lost.
spare = MOST - sum(terminal[0] for terminal in terminals)
frames = [[rng.randrange(2 * share) for _ in LONG_IDS] for _ in range(300)]
ranged = check(MOST, terminals, frames, ranging=(spare, 3))
assert os.path.getsize("frames") > 1 << 19 and ranged != check(MOST, terminals, frames)
