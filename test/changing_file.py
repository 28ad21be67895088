#!/usr/bin/env python3
# Checks what the built program, $PROGRAM, does when its recording grows or is cut short during a
# replay. A simulated machine can't redirect standard input from a file, so this needs a real one.
import os
import subprocess

with open("pon.conf", "w") as config:
    print("capacity 100", file=config)
    print("terminal 1 assured 30 maximum 50 weight 1", file=config)
    print("terminal 2 assured 10 maximum 90 weight 3", file=config)

HEADER = b"header\n"


def replay(frames, change, header=b"", mode="rb", options=()):
    """Returns the exit code, the output and the message, if `change` comes early in the replay."""
    with open("frames", "wb") as file:
        file.write(header + frames)
    with open("frames", mode, buffering=0) as file:
        file.read(len(header))
        process = subprocess.Popen(
            [os.environ["PROGRAM"], *options, "pon.conf"],
            stdin=file,
            stdout=subprocess.PIPE,
            stderr=subprocess.PIPE,
            bufsize=0,
            env={**os.environ, "STET_CORES": "2"},
        )

    # The replay has begun, and can't get far until more of its output is read.
    first = process.stdout.read(1)
    change()
    rest, message = process.communicate()
    return process.returncode, first + rest, message


def cut_to(size):
    return lambda: os.truncate("frames", size)


def append(more):
    def change():
        with open("frames", "ab") as file:
            file.write(more)

    return change


def output_for(frames, options=()):
    """What a replay of just these frames prints, from a pipe."""
    command = [os.environ["PROGRAM"], *options, "pon.conf"]
    return subprocess.run(command, input=frames, stdout=subprocess.PIPE, check=True).stdout


def expect_stopped(result, whole_output, case):
    code, output, _ = result
    assert code == 2 and b"summary" not in output, (case, code, output[-200:])
    assert output.endswith(b"\n") and whole_output.startswith(output), (case, output[-200:])


def expect_whole(result, whole_output, case):
    code, output, message = result
    assert result == (0, whole_output, b""), (case, code, output[-200:], message)


# A script skips a header, and then the log is rotated, or its recorder adds a line and a half.
frames = b"1:80 2:250\n" * 200_000
expected = output_for(frames)
expect_stopped(replay(frames, cut_to(0), HEADER), expected, "rotated")
expect_whole(replay(frames, append(b"1:80 2:250\n2:2"), HEADER), expected, "added to")
