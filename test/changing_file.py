#!/usr/bin/env python3
# Checks what the built program, $PROGRAM, does when its recording grows or is cut short during a
# replay. A simulated machine can't redirect standard input from a file, so this needs a real one.
import itertools
import os
import random
import subprocess

with open("pon.conf", "w") as config:
    print("capacity 100", file=config)
    print("terminal 1 assured 30 maximum 50 weight 1", file=config)
    print("terminal 2 assured 10 maximum 90 weight 3", file=config)

HEADER = b"header\n"
PACED = ["--pace", "--period", "1us"]
CHANGED = b"grants: standard input: the recording changed during the replay\n"


def replay(frames, change, header=b"", mode="rb", options=()):
    """Returns the exit code, the output and the message, if `change` comes early in the replay."""
    with open("frames", "wb") as file:
        file.write(header + frames)
    with open("frames", mode, buffering=0) as file:
        file.read(len(header))
        process = subprocess.Popen(
            [os.environ["PROGRAM"], *options, "pon.conf"],
            stdin=file,
            stdout=subprocess.PIPE,
            stderr=subprocess.PIPE,
            bufsize=0,
            env={**os.environ, "STET_CORES": "2"},
        )

    # The replay has begun, and can't get far until more of its output is read.
    first = process.stdout.read(1)
    change()
    rest, message = process.communicate()
    return process.returncode, first + rest, message


def cut_to(size):
    return lambda: os.truncate("frames", size)


def append(more):
    def change():
        with open("frames", "ab") as file:
            file.write(more)

    return change


def output_for(frames, options=()):
    """What a replay of just these frames prints, from a pipe."""
    command = [os.environ["PROGRAM"], *options, "pon.conf"]
    return subprocess.run(command, input=frames, stdout=subprocess.PIPE, check=True).stdout


def expect_stopped(result, whole_output, case):
    code, output, message = result
    assert code == 2 and b"summary" not in output, (case, code, output[-200:])
    assert message == CHANGED, (case, message)
    assert output.endswith(b"\n") and whole_output.startswith(output), (case, output[-200:])


def expect_whole(result, whole_output, case):
    code, output, message = result
    assert result == (0, whole_output, b""), (case, code, output[-200:], message)


# A script skips a header, and then the log is rotated, or its recorder adds a line and a half.
frames = b"1:80 2:250\n" * 200_000
expected = output_for(frames)
expect_stopped(replay(frames, cut_to(0), HEADER), expected, "rotated")
expect_whole(replay(frames, append(b"1:80 2:250\n2:2"), HEADER), expected, "added to")

# With no header, the rotation is noticed too, and the message says what happened.
code, _, message = replay(frames, cut_to(0))
assert (code, message) == (2, CHANGED), (code, message)

# However the file is opened and replayed, a summary covers just what was there at the start, and a
# file that's cut short gives only whole frames of it. Any part of one of these lines that's a frame
# at all has other grants than the whole line. The shorter recording is never replayed in blocks.
rng = random.Random(1)
ADDITIONS = [b"7", b"\n", b" 1:1\n2:2", b"nonsense\n", b"1:11\n" * 100_000]

for count, options in itertools.product([20_000, 60_000], [[], ["--queues"], PACED]):
    lines = [b"1:%d 2:%d" % (rng.randrange(10, 30), rng.randrange(10, 70)) for _ in range(count)]
    for header, mode in itertools.product([b"", HEADER, HEADER * 30_000], ["rb", "r+b"]):
        ending = rng.choice([b"\n", b"\r\n"])
        frames = ending.join(lines) + rng.choice([ending, b""])
        expected = output_for(frames, options)
        start, end = len(header), len(header + frames)
        line_end = start + frames.index(b"\n", len(frames) // 2) + 1
        cuts = [rng.randint(0, start), rng.randrange(start, end), line_end, end - 1]
        additions = rng.sample(ADDITIONS, 2)

        for name, change, check in [
            ("left alone", lambda: None, expect_whole),
            *[(f"given {more[:9]}", append(more), expect_whole) for more in additions],
            *[(f"cut to {size} of {end}", cut_to(size), expect_stopped) for size in cuts],
        ]:
            case = (name, len(header), mode, options)
            check(replay(frames, change, header, mode, options), expected, case)
