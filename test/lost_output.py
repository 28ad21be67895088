#!/usr/bin/env python3
# Checks that the built program, $PROGRAM, exits with 2 if and only if output is lost, wherever that
# happens, however the frames arrive and however the recording ends. A limit on the size of the
# output file stands in for a disk that fills up.
import itertools
import os
import resource
import subprocess

with open("pon.conf", "w") as config:
    print("capacity 10\nterminal 1 assured 2 maximum 5 weight 1 deadline 0", file=config)


def replay(frames, source, options, room):
    """Returns the exit code, the output and the message, with `room` bytes for the output."""
    with open("frames", "w") as file:
        file.write(frames)
    with open("frames") as file, open("grants", "w") as grants:
        run = subprocess.run(
            [os.environ["PROGRAM"], *options, "pon.conf"],
            **({"stdin": file} if source == "file" else {"input": frames}),
            stdout=grants,
            stderr=subprocess.PIPE,
            text=True,
            preexec_fn=lambda: resource.setrlimit(resource.RLIMIT_FSIZE, (room, room)),
        )
    with open("grants") as grants:
        return run.returncode, grants.read(), run.stderr


def model_output(count, has_queues, has_summary):
    """Each of the frames reports 7 units."""
    fields = units = waits = ""
    if has_queues:
        fields = " queued=1:0 dropped= expired=1:2"
        units = f" arrived={7 * count} granted={5 * count} dropped=0 expired={2 * count} queued=0"
        waits = " peak=7 mean_wait=0.00 max_wait=0"

    lines = [f"frame={n + 1} grants=1:5 unused=5 starved= capped=1{fields}\n" for n in range(count)]
    if has_summary:
        lines.append(f"summary frames={count}{units}\n")
        lines.append(f"summary terminal=1 starved=0 capped={count}{units}{waits}\n")
    return "".join(lines)


for count, source, options, last_line in itertools.product(
    [1, 6000],  # The longer file is replayed in blocks.
    ["file", "pipe"],
    [[], ["--pace", "--period", "1us"], ["--queues"]],
    ["", "nonsense\n", "9:1\n", " " * 2**20 + "\n"],
):
    frames = ("1:7".ljust(99) + "\n") * count + last_line
    output = model_output(count, "--queues" in options, has_summary=not last_line)
    case = (count, source, options, last_line[:20])
    code, written, _ = replay(frames, source, options, len(output))
    assert (code, written) == (1 if last_line else 0, output), (case, code)

    for room in [0, len(output) // 2, len(output) - 1]:
        code, written, message = replay(frames, source, options, room)
        assert (code, message) == (2, "grants: standard output: it's too large\n"), (case, room, code)
        assert written == output[:room], (case, room)

with open("/dev/full", "w") as full:
    run = subprocess.run(
        [os.environ["PROGRAM"], "pon.conf"],
        input="1:7\nnonsense\n",
        stdout=full,
        stderr=subprocess.PIPE,
        text=True,
    )
assert (run.returncode, run.stderr) == (2, "grants: standard output: the disk is full\n"), run
