#!/usr/bin/env python3
# Runs the built program, $PROGRAM, on 128 terminals and the largest numbers. Frames of billions of
# units can't be handed out one at a time, so this checks what must be true of the grants,
# and compares the rest of the output with a model's.
import random
from fractions import Fraction

from harness import LONG_IDS, MOST, by_long_id, from_pipe, grants_in, write_config
from model import listed, model_lines


def replay(capacity, terminals, frames, ranging=None):
    """Checks the output, and returns the grants. A terminal is (assured, maximum, weight), and
    ranging is (window, interval)."""
    capacities = [capacity] * len(frames)
    if ranging:
        window, interval = ranging
        for index in range(interval - 1, len(frames), interval):
            capacities[index] -= window

    write_config(capacity, by_long_id(terminals), ranging)
    reports = "".join(listed(by_long_id(frame), " ") + "\n" for frame in frames)
    code, output, message = from_pipe(reports.encode())
    assert code == 0, message

    all_grants = [grants_in(line) for line in output.splitlines()[: len(frames)]]
    scheduled = []
    for shared, requests, grants in zip(capacities, frames, all_grants, strict=True):
        check_frame(shared, terminals, requests, grants)
        scheduled.append((shared, by_long_id(requests), by_long_id(grants)))

    assert output == "".join(model_lines(by_long_id(terminals), scheduled))
    return all_grants


def check_frame(capacity, terminals, requests, grants):
    handed_out, waiting, usable = [], [], 0
    for id, terminal, request, grant in zip(LONG_IDS, terminals, requests, grants):
        assured, maximum, weight = terminal
        low, high = min(request, assured), min(request, maximum)
        assert low <= grant <= high
        usable += high
        if grant > low:
            handed_out.append((Fraction(grant - low, weight), id))
        if grant < high:
            waiting.append((Fraction(grant - low + 1, weight), id))

    assert sum(grants) == min(capacity, usable)
    if handed_out and waiting:
        assert max(handed_out) < min(waiting)


# Equal terminals split the frame evenly, and the highest id gets one less.
for weight in [1, 65535]:
    [grants] = replay(MOST, [(0, MOST, weight)] * 128, [[MOST] * 128])
    assert grants == [2**25] * 127 + [2**25 - 1]

# Every terminal is listed as starved above, and as capped here, which makes the longest lines.
assert replay(MOST, [(0, 10**7, 1)] * 128, [[MOST] * 128]) == [[10**7] * 128]

# One light terminal takes the whole frame, so the level is as high as it can be.
assert replay(MOST - 1, [(0, MOST, 1)], [[MOST]]) == [[MOST - 1]]

# The largest window takes all of its frames, and the longest interval leaves these ones whole.
assert replay(MOST, [(0, MOST, 1)], [[MOST]] * 3, (MOST, 2)) == [[MOST], [0], [MOST]]
assert replay(MOST, [(0, MOST, 1)], [[MOST]] * 3, (MOST, MOST)) == [[MOST]] * 3

rng = random.Random(1)
for weights in [range(1, 4), range(65530, 65536), range(1, 65536), [1, 65535]]:
    for capacity in [19440, MOST]:
        terminals = []
        for _ in LONG_IDS:
            assured = rng.randrange(capacity // 128)
            maximum = rng.choice([assured, 3 * assured, MOST])
            terminals.append((assured, maximum, rng.choice(weights)))

        frames = [[rng.randrange(capacity >> (n % 9)) for _ in LONG_IDS] for n in range(100)]
        replay(capacity, terminals, frames)

        spare = capacity - sum(assured for assured, _, _ in terminals)
        for window in [spare // 2, spare]:
            replay(capacity, terminals, frames[:20], (window, 2))
