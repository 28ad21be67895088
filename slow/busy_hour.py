#!/usr/bin/env python3
# Times an unpaced replay of one minute of busy-hour traffic by the built program, $PROGRAM. It
# leaves pon.conf, frames and grants in the working folder, which takes about 825 MB.
import os
import random
import subprocess
import time

FRAMES = 480_000
BURST_FRAMES = 20

# Each tier is (assured, maximum, weight), and the cheaper ones have more subscribers.
TIERS = [(20, 400, 1), (60, 1200, 2), (150, 3000, 4), (300, 8000, 10)]
TIER_SHARES = [4, 3, 2, 1]


def write_config(terminals):
    with open("pon.conf", "w") as config:
        print("capacity 19440", file=config)
        for id, assured, maximum, weight in terminals:
            print(f"terminal {id} assured {assured} maximum {maximum} weight {weight}", file=config)


def write_frames(terminals, chance):
    is_bursting = [False] * len(terminals)
    with open("frames", "w") as frames:
        for _ in range(FRAMES):
            reports = []
            for slot, (id, assured, maximum, _) in enumerate(terminals):
                # A lull lasts six times as long as a burst, so one terminal in seven is in a burst.
                if chance() < 1 / (BURST_FRAMES if is_bursting[slot] else 6 * BURST_FRAMES):
                    is_bursting[slot] = not is_bursting[slot]
                if chance() < 0.9:
                    most = 2 * maximum if is_bursting[slot] else 2 * assured * (chance() < 0.5)
                    reports.append(f"{id}:{int(chance() * (most + 1))}")

            print(" ".join(reports), file=frames)


def time_replay():
    with open("frames") as frames, open("grants", "w") as grants:
        start = time.perf_counter()
        subprocess.run([os.environ["PROGRAM"], "pon.conf"], stdin=frames, stdout=grants, check=True)
        return time.perf_counter() - start


rng = random.Random(1)
terminals = [(id, *rng.choices(TIERS, TIER_SHARES)[0]) for id in sorted(rng.sample(range(1024), 128))]
write_config(terminals)
write_frames(terminals, rng.random)
print(f"{FRAMES} frames took {min(time_replay() for _ in range(5)):.3f} s, at the best of 5 runs")
