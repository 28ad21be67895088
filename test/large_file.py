#!/usr/bin/env python3
# Runs the built program, $PROGRAM, on a file that's large enough for several cores, and compares
# all of its output with a model's. Unlike the tests in src/, this uses real threads and, where the
# processor has them, real vector instructions.
import heapq
import os
import random
import signal

from harness import from_file, from_pipe, write_config
from model import listed, model_lines

CAPACITY = 4000
TIERS = [(4, 80, 1), (12, 240, 2), (30, 600, 4), (60, 1600, 10)]

rng = random.Random(1)
terminals = {id: rng.choice(TIERS) for id in sorted(rng.sample(range(2000), 128))}


def model_grants(capacity, requests):
    assured = {id: min(requests.get(id, 0), tier[0]) for id, tier in terminals.items()}
    usable = {id: min(requests.get(id, 0), tier[1]) for id, tier in terminals.items()}
    grants, queue = dict(assured), []

    def join_queue(id):
        if grants[id] < usable[id]:
            heapq.heappush(queue, ((grants[id] - assured[id] + 1) / terminals[id][2], id))

    for id in terminals:
        join_queue(id)
    for _ in range(capacity - sum(assured.values())):
        if queue:
            _, id = heapq.heappop(queue)
            grants[id] += 1
            join_queue(id)

    return grants


def expected_lines(frames, window=0, ranging_frames=()):
    scheduled = []
    for number, requests in enumerate(frames, 1):
        capacity = CAPACITY - window if number in ranging_frames else CAPACITY
        scheduled.append((capacity, requests, model_grants(capacity, requests)))
    return model_lines(terminals, scheduled)


def any_frame():
    reporting = [id for id in terminals if rng.random() < 0.9]
    if rng.random() < 0.05:
        rng.shuffle(reporting)
    most = [0, 0, 20, 20, 20, 100, rng.choice([100, 2000, 200_000])]
    return {id: rng.randint(0, rng.choice(most)) for id in reporting}


def replay(lines, cores=4, lines_already_read=0, **how):
    parts = ("\ufeff" + "\n".join(lines)).encode().splitlines(keepends=True)
    header, rest = b"".join(parts[:lines_already_read]), b"".join(parts[lines_already_read:])
    return from_file(rest, header=header, cores=cores, **how)


write_config(CAPACITY, terminals)

# The idle frames overflow a block's output, and the padded line spans several blocks.
frames = [any_frame() for _ in range(700)] + [{}] * 1000 + [any_frame() for _ in range(700)]
lines = [listed(frame, " ") for frame in frames]
lines[300] = lines[300].replace(" ", " " * 5000)
expected = expected_lines(frames)

for cores in [1, 2, 4, 8]:
    assert replay(lines, cores) == (0, "".join(expected), "")

# A script has skipped a header. Its second line would pass for a frame if it were read again.
header = ["recorded on line card 3", lines[0]]
assert replay(header + lines, lines_already_read=2) == (0, "".join(expected), "")

# What it has skipped is most of the file, and frames are numbered from where it stopped.
code, output, message = replay(lines[:600] + lines[:5] + ["nonsense"], lines_already_read=600)
assert (code, output) == (1, "".join(expected[:5]))
assert message.startswith("grants: frame 6: expected ID:UNITS")

code, output, message = replay(lines[:1900] + ["2000:1"] + lines[:100] + ["nonsense"] + lines)
assert (code, output) == (1, "".join(expected[:1900]))
assert message == "grants: frame 1901: terminal 2000 isn't in the configuration\n"

with open("/dev/full", "w") as full:
    code, _, message = replay(lines, stdout=full)
assert (code, message) == (2, "grants: standard output: the disk is full\n")

reader, writer = os.pipe()
os.close(reader)
code, _, message = replay(lines, stdout=writer)
assert (code, message) == (-signal.SIGPIPE, "")

# The window leaves just the assured rates. Each core has to find the ranging frames in its blocks.
window = CAPACITY - sum(assured for assured, _, _ in terminals.values())
write_config(CAPACITY, terminals, ranging=(window, 7))

expected = "".join(expected_lines(frames, window, range(7, len(frames) + 1, 7)))
results = [replay(lines, cores) for cores in [1, 2, 4, 8]]
results.append(replay(header + lines, lines_already_read=2))
results += [from_pipe("\n".join(lines).encode(), options) for options in [[], ["--pace"]]]
for result in results:
    assert result == (0, expected, "")
