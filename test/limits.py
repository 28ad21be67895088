#!/usr/bin/env python3
# Runs the built program, $PROGRAM, on 128 terminals and the largest numbers. Frames of billions of
# units can't be handed out one at a time, so this checks what must be true of the grants,
# and compares the rest of the output with a model's.
import os
import random
import subprocess
from collections import Counter
from fractions import Fraction

MOST = 2**32 - 1
IDS = range(MOST - 127, MOST + 1)


def replay(capacity, terminals, frames, ranging=None):
    """Checks the output, and returns the grants. A terminal is (assured, maximum, weight), and
    ranging is (window, interval)."""
    capacities = [capacity] * len(frames)
    with open("pon.conf", "w") as config:
        print("capacity", capacity, file=config)
        if ranging:
            window, interval = ranging
            print(f"ranging {window} every {interval}", file=config)
            for index in range(interval - 1, len(frames), interval):
                capacities[index] -= window
        for id, (assured, maximum, weight) in zip(IDS, terminals):
            print(f"terminal {id} assured {assured} maximum {maximum} weight {weight}", file=config)

    reports = "".join(" ".join(f"{id}:{n}" for id, n in zip(IDS, frame)) + "\n" for frame in frames)
    run = subprocess.run(
        [os.environ["PROGRAM"], "pon.conf"], input=reports, capture_output=True, text=True, check=True
    )
    all_grants = [
        [int(grant.split(":")[1]) for grant in line.split()[1].split(",")]
        for line in run.stdout.splitlines()[: len(frames)]
    ]
    for shared, requests, grants in zip(capacities, frames, all_grants):
        check_frame(shared, terminals, requests, grants)

    assert run.stdout == model_output(capacities, terminals, frames, all_grants)
    return all_grants


def model_output(capacities, terminals, frames, all_grants):
    lines, times_starved, times_capped = [], Counter(), Counter()
    for number, (requests, grants) in enumerate(zip(frames, all_grants), 1):
        starved, capped = [], []
        for id, (_, maximum, _), request, grant in zip(IDS, terminals, requests, grants):
            if grant < request and grant < maximum:
                starved.append(id)
            if grant == maximum < request:
                capped.append(id)

        lines.append(
            f"frame={number} grants={','.join(f'{id}:{n}' for id, n in zip(IDS, grants))} "
            f"unused={capacities[number - 1] - sum(grants)} "
            f"starved={','.join(map(str, starved))} capped={','.join(map(str, capped))}\n"
        )
        times_starved.update(starved)
        times_capped.update(capped)

    lines.append(f"summary frames={len(frames)}\n")
    for id in IDS[: len(terminals)]:
        starved, capped = times_starved[id], times_capped[id]
        lines.append(f"summary terminal={id} starved={starved} capped={capped}\n")
    return "".join(lines)


def check_frame(capacity, terminals, requests, grants):
    handed_out, waiting, usable = [], [], 0
    for id, (assured, maximum, weight), request, grant in zip(IDS, terminals, requests, grants):
        low, high = min(request, assured), min(request, maximum)
        assert low <= grant <= high
        usable += high
        if grant > low:
            handed_out.append((Fraction(grant - low, weight), id))
        if grant < high:
            waiting.append((Fraction(grant - low + 1, weight), id))

    assert sum(grants) == min(capacity, usable)
    if handed_out and waiting:
        assert max(handed_out) < min(waiting)


# Equal terminals split the frame evenly, and the highest id gets one less.
for weight in [1, 65535]:
    [grants] = replay(MOST, [(0, MOST, weight)] * 128, [[MOST] * 128])
    assert grants == [2**25] * 127 + [2**25 - 1]

# Every terminal is listed as starved above, and as capped here, which makes the longest lines.
assert replay(MOST, [(0, 10**7, 1)] * 128, [[MOST] * 128]) == [[10**7] * 128]

# One light terminal takes the whole frame, so the level is as high as it can be.
assert replay(MOST - 1, [(0, MOST, 1)], [[MOST]]) == [[MOST - 1]]

# The largest window takes all of its frames, and the longest interval leaves these ones whole.
assert replay(MOST, [(0, MOST, 1)], [[MOST]] * 3, (MOST, 2)) == [[MOST], [0], [MOST]]
assert replay(MOST, [(0, MOST, 1)], [[MOST]] * 3, (MOST, MOST)) == [[MOST]] * 3

rng = random.Random(1)
for weights in [range(1, 4), range(65530, 65536), range(1, 65536), [1, 65535]]:
    for capacity in [19440, MOST]:
        terminals = []
        for _ in IDS:
            assured = rng.randrange(capacity // 128)
            maximum = rng.choice([assured, 3 * assured, MOST])
            terminals.append((assured, maximum, rng.choice(weights)))

        frames = [[rng.randrange(capacity >> (n % 9)) for _ in IDS] for n in range(100)]
        replay(capacity, terminals, frames)

        spare = capacity - sum(assured for assured, _, _ in terminals)
        for window in [spare // 2, spare]:
            replay(capacity, terminals, frames[:20], (window, 2))
