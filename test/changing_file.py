#!/usr/bin/env python3
# Checks what the built program, $PROGRAM, does when its recording grows or is cut short during a
# replay. A simulated machine can't redirect standard input from a file, so this needs a real one.
import itertools
import os
import random

from harness import QUICKLY_PACED, finish, from_pipe, recording, start, write_config

write_config(100, {1: (30, 50, 1), 2: (10, 90, 3)})

HEADER = b"header\n"
CHANGED = "grants: standard input: the recording changed during the replay\n"


def replay(frames, change, header=b"", mode="rb", options=()):
    """Returns the exit code, the output and the message, if `change` comes early in the replay."""
    with recording(frames, header, mode) as file:
        process = start(options, cores=2, stdin=file, bufsize=0)

    # The replay has begun, and can't get far until more of its output is read.
    first = process.stdout.read(1).decode()
    change()
    code, rest, message = finish(process)
    return code, first + rest, message


def cut_to(size):
    return lambda: os.truncate("frames", size)


def append(more):
    def change():
        with open("frames", "ab") as file:
            file.write(more)

    return change


def output_for(frames, options=()):
    """What a replay of just these frames prints, from a pipe."""
    code, output, message = from_pipe(frames, options)
    assert code == 0, message
    return output


def expect_stopped(result, whole_output, case):
    code, output, message = result
    assert code == 2 and "summary" not in output, (case, code, output[-200:])
    assert message == CHANGED, (case, message)
    assert output.endswith("\n") and whole_output.startswith(output), (case, output[-200:])


def expect_whole(result, whole_output, case):
    code, output, message = result
    assert result == (0, whole_output, ""), (case, code, output[-200:], message)


# A script skips a header, and then the log is rotated, or its recorder adds a line and a half.
frames = b"1:80 2:250\n" * 200_000
expected = output_for(frames)
expect_stopped(replay(frames, cut_to(0), HEADER), expected, "rotated")
expect_whole(replay(frames, append(b"1:80 2:250\n2:2"), HEADER), expected, "added to")

# With no header, the rotation is noticed too, and the message says what happened.
code, _, message = replay(frames, cut_to(0))
assert (code, message) == (2, CHANGED), (code, message)

# However the file is opened and replayed, a summary covers just what was there at the start, and a
# file that's cut short gives only whole frames of it. Any part of one of these lines that's a frame
# at all has other grants than the whole line. The shorter recording is never replayed in blocks.
rng = random.Random(1)
ADDITIONS = [b"7", b"\n", b" 1:1\n2:2", b"nonsense\n", b"1:11\n" * 100_000]

for count, options in itertools.product([20_000, 60_000], [[], ["--queues"], QUICKLY_PACED]):
    lines = [b"1:%d 2:%d" % (rng.randrange(10, 30), rng.randrange(10, 70)) for _ in range(count)]
    for header, mode in itertools.product([b"", HEADER, HEADER * 30_000], ["rb", "r+b"]):
        ending = rng.choice([b"\n", b"\r\n"])
        frames = ending.join(lines) + rng.choice([ending, b""])
        expected = output_for(frames, options)
        first, end = len(header), len(header + frames)
        line_end = first + frames.index(b"\n", len(frames) // 2) + 1
        cuts = [rng.randint(0, first), rng.randrange(first, end), line_end, end - 1]
        additions = rng.sample(ADDITIONS, 2)

        for name, change, check in [
            ("left alone", lambda: None, expect_whole),
            *[(f"given {more[:9]}", append(more), expect_whole) for more in additions],
            *[(f"cut to {size} of {end}", cut_to(size), expect_stopped) for size in cuts],
        ]:
            case = (name, len(header), mode, options)
            check(replay(frames, change, header, mode, options), expected, case)
