#!/usr/bin/env python3
# Checks that the built program, $PROGRAM, exits with 2 if and only if output is lost, wherever that
# happens, however the frames arrive and however the recording ends. A limit on the size of the
# output file stands in for a disk that fills up.
import itertools
import resource

from harness import MIB, QUICKLY_PACED, from_file, from_pipe, write_config

write_config(10, {1: (2, 5, 1, None, 0)})  # The deadline is 0.


def replay(frames, source, options, room):
    """Returns the exit code, the output and the message, with `room` bytes for the output."""
    with open("grants", "w") as grants:
        code, _, message = source(
            frames.encode(),
            options,
            stdout=grants,
            preexec_fn=lambda: resource.setrlimit(resource.RLIMIT_FSIZE, (room, room)),
        )
    with open("grants") as grants:
        return code, grants.read(), message


def model_output(count, has_queues, has_summary):
    """Each of the frames reports 7 units."""
    fields = units = waits = ""
    if has_queues:
        fields = " queued=1:0 dropped= expired=1:2"
        units = f" arrived={7 * count} granted={5 * count} dropped=0 expired={2 * count} queued=0"
        waits = " peak=7 mean_wait=0.00 max_wait=0"

    lines = [f"frame={n + 1} grants=1:5 unused=5 starved= capped=1{fields}\n" for n in range(count)]
    if has_summary:
        lines.append(f"summary frames={count}{units}\n")
        lines.append(f"summary terminal=1 starved=0 capped={count}{units}{waits}\n")
    return "".join(lines)


for count, source, options, last_line in itertools.product(
    [1, 6000],  # The longer file is replayed in blocks.
    [from_file, from_pipe],
    [[], QUICKLY_PACED, ["--queues"]],
    ["", "nonsense\n", "9:1\n", " " * MIB + "\n"],
):
    frames = ("1:7".ljust(99) + "\n") * count + last_line
    output = model_output(count, "--queues" in options, has_summary=not last_line)
    case = (count, source.__name__, options, last_line[:20])
    code, written, _ = replay(frames, source, options, len(output))
    assert (code, written) == (1 if last_line else 0, output), (case, code)

    for room in [0, len(output) // 2, len(output) - 1]:
        code, written, message = replay(frames, source, options, room)
        assert (code, message) == (2, "grants: standard output: it's too large\n"), (case, room, code)
        assert written == output[:room], (case, room)

with open("/dev/full", "w") as full:
    code, _, message = from_pipe(b"1:7\nnonsense\n", stdout=full)
assert (code, message) == (2, "grants: standard output: the disk is full\n"), (code, message)
