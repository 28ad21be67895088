#!/usr/bin/env python3
# Runs the built program, $PROGRAM, on 128 terminals and the largest numbers. Frames of billions of
# units can't be handed out one at a time, so this checks what must be true of the answer.
import os
import random
import subprocess
from fractions import Fraction

MOST = 2**32 - 1
IDS = range(MOST - 127, MOST + 1)


def replay(capacity, terminals, frames):
    """Returns each frame's grants. A terminal is (assured, maximum, weight)."""
    with open("pon.conf", "w") as config:
        print("capacity", capacity, file=config)
        for id, (assured, maximum, weight) in zip(IDS, terminals):
            print(f"terminal {id} assured {assured} maximum {maximum} weight {weight}", file=config)

    reports = "".join(" ".join(f"{id}:{n}" for id, n in zip(IDS, frame)) + "\n" for frame in frames)
    run = subprocess.run(
        [os.environ["PROGRAM"], "pon.conf"], input=reports, capture_output=True, text=True, check=True
    )
    lines = run.stdout.splitlines()
    assert lines[len(frames)] == f"summary frames={len(frames)}"
    return [
        [int(grant.split(":")[1]) for grant in line.split()[1].split(",")]
        for line in lines[: len(frames)]
    ]


def check_frame(capacity, terminals, requests, grants):
    handed_out, waiting, usable = [], [], 0
    for id, (assured, maximum, weight), request, grant in zip(IDS, terminals, requests, grants):
        low, high = min(request, assured), min(request, maximum)
        assert low <= grant <= high
        usable += high
        if grant > low:
            handed_out.append((Fraction(grant - low, weight), id))
        if grant < high:
            waiting.append((Fraction(grant - low + 1, weight), id))

    assert sum(grants) == min(capacity, usable)
    if handed_out and waiting:
        assert max(handed_out) < min(waiting)


# Equal terminals split the frame evenly, and the highest id gets one less.
for weight in [1, 65535]:
    [grants] = replay(MOST, [(0, MOST, weight)] * 128, [[MOST] * 128])
    assert grants == [2**25] * 127 + [2**25 - 1]

# One light terminal takes the whole frame, so the level is as high as it can be.
assert replay(MOST - 1, [(0, MOST, 1)], [[MOST]]) == [[MOST - 1]]

rng = random.Random(1)
for weights in [range(1, 4), range(65530, 65536), range(1, 65536), [1, 65535]]:
    for capacity in [19440, MOST]:
        terminals = []
        for _ in IDS:
            assured = rng.randrange(capacity // 128)
            maximum = rng.choice([assured, 3 * assured, MOST])
            terminals.append((assured, maximum, rng.choice(weights)))

        frames = [[rng.randrange(capacity >> (n % 9)) for _ in IDS] for n in range(100)]
        for requests, grants in zip(frames, replay(capacity, terminals, frames)):
            check_frame(capacity, terminals, requests, grants)
