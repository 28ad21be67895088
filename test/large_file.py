#!/usr/bin/env python3
# Runs the built program, $PROGRAM, on a file that's large enough for several cores, and compares
# all of its output with a model's. Unlike the tests in src/, this uses real threads and, where the
# processor has them, real vector instructions.
import heapq
import os
import random
import signal
import subprocess

CAPACITY = 4000
TIERS = [(4, 80, 1), (12, 240, 2), (30, 600, 4), (60, 1600, 10)]

rng = random.Random(1)
terminals = {id: rng.choice(TIERS) for id in sorted(rng.sample(range(2000), 128))}


def model_grants(capacity, requests):
    assured = {id: min(requests.get(id, 0), tier[0]) for id, tier in terminals.items()}
    usable = {id: min(requests.get(id, 0), tier[1]) for id, tier in terminals.items()}
    grants, queue = dict(assured), []

    def join_queue(id):
        if grants[id] < usable[id]:
            heapq.heappush(queue, ((grants[id] - assured[id] + 1) / terminals[id][2], id))

    for id in terminals:
        join_queue(id)
    for _ in range(capacity - sum(assured.values())):
        if queue:
            _, id = heapq.heappop(queue)
            grants[id] += 1
            join_queue(id)

    starved = [id for id in terminals if grants[id] < usable[id]]
    capped = [id for id in terminals if grants[id] == usable[id] < requests.get(id, 0)]
    return grants, starved, capped


def model_output(frames, window=0, ranging_frames=()):
    lines, all_starved, all_capped = [], [], []
    for number, requests in enumerate(frames, 1):
        capacity = CAPACITY - window if number in ranging_frames else CAPACITY
        grants, starved, capped = model_grants(capacity, requests)
        lines.append(
            f"frame={number} grants={','.join(f'{id}:{n}' for id, n in grants.items())} "
            f"unused={capacity - sum(grants.values())} "
            f"starved={','.join(map(str, starved))} capped={','.join(map(str, capped))}\n"
        )
        all_starved += starved
        all_capped += capped

    lines.append(f"summary frames={len(frames)}\n")
    for id in terminals:
        starved, capped = all_starved.count(id), all_capped.count(id)
        lines.append(f"summary terminal={id} starved={starved} capped={capped}\n")
    return lines


def any_frame():
    reporting = [id for id in terminals if rng.random() < 0.9]
    if rng.random() < 0.05:
        rng.shuffle(reporting)
    most = [0, 0, 20, 20, 20, 100, rng.choice([100, 2000, 200_000])]
    return {id: rng.randint(0, rng.choice(most)) for id in reporting}


def replay(lines, cores=4, stdout=subprocess.PIPE, lines_already_read=0):
    with open("frames", "w", encoding="utf-8") as file:
        file.write("\ufeff" + "\n".join(lines))
    with open("frames", "rb", buffering=0) as file:
        for _ in range(lines_already_read):
            file.readline()

        return subprocess.run(
            [os.environ["PROGRAM"], "pon.conf"],
            stdin=file,
            stdout=stdout,
            stderr=subprocess.PIPE,
            text=True,
            env={**os.environ, "STET_CORES": str(cores)},
        )


with open("pon.conf", "w") as config:
    print("capacity", CAPACITY, file=config)
    for id, (assured, maximum, weight) in terminals.items():
        print(f"terminal {id} assured {assured} maximum {maximum} weight {weight}", file=config)

# The idle frames overflow a block's output, and the padded line spans several blocks.
frames = [any_frame() for _ in range(700)] + [{}] * 1000 + [any_frame() for _ in range(700)]
lines = [" ".join(f"{id}:{n}" for id, n in frame.items()) for frame in frames]
lines[300] = lines[300].replace(" ", " " * 5000)
expected = model_output(frames)

for cores in [1, 2, 4, 8]:
    run = replay(lines, cores)
    assert (run.returncode, run.stdout, run.stderr) == (0, "".join(expected), "")

# A script has skipped a header. Its second line would pass for a frame if it were read again.
header = ["recorded on line card 3", lines[0]]
run = replay(header + lines, lines_already_read=2)
assert (run.returncode, run.stdout, run.stderr) == (0, "".join(expected), "")

# What it has skipped is most of the file, and frames are numbered from where it stopped.
run = replay(lines[:600] + lines[:5] + ["nonsense"], lines_already_read=600)
assert (run.returncode, run.stdout) == (1, "".join(expected[:5]))
assert run.stderr.startswith("grants: frame 6: expected ID:UNITS")

run = replay(lines[:1900] + ["2000:1"] + lines[:100] + ["nonsense"] + lines)
assert (run.returncode, run.stdout) == (1, "".join(expected[:1900]))
assert run.stderr == "grants: frame 1901: terminal 2000 isn't in the configuration\n"

with open("/dev/full", "w") as full:
    run = replay(lines, stdout=full)
assert (run.returncode, run.stderr) == (2, "grants: standard output: the disk is full\n")

reader, writer = os.pipe()
os.close(reader)
run = replay(lines, stdout=writer)
assert (run.returncode, run.stderr) == (-signal.SIGPIPE, "")

# The window leaves just the assured rates. Each core has to find the ranging frames in its blocks.
window = CAPACITY - sum(assured for assured, _, _ in terminals.values())
with open("pon.conf", "a") as config:
    print(f"ranging {window} every 7", file=config)

expected = "".join(model_output(frames, window, range(7, len(frames) + 1, 7)))
runs = [replay(lines, cores) for cores in [1, 2, 4, 8]]
runs.append(replay(header + lines, lines_already_read=2))
for options in [[], ["--pace"]]:
    command = [os.environ["PROGRAM"], *options, "pon.conf"]
    runs.append(subprocess.run(command, input="\n".join(lines), capture_output=True, text=True))
for run in runs:
    assert (run.returncode, run.stdout, run.stderr) == (0, expected, "")
