#!/usr/bin/env python3
# Checks that no line can use up the memory of the built program, $PROGRAM. However the frames
# arrive, a line of up to 1 MiB is a frame, and a longer one is refused after the frames before it.
import itertools
import os
import subprocess

MIB = 1 << 20

with open("pon.conf", "w") as config:
    print("capacity 10\nterminal 1 assured 2 maximum 5 weight 1", file=config)


def replay(source, options):
    """Returns the exit code, the output and the message for the file `frames`."""
    with open("frames") as file, open("grants", "w+") as grants, open("errors", "w+") as errors:
        cat = source == "pipe" and subprocess.Popen("cat", stdin=file, stdout=subprocess.PIPE)
        process = subprocess.Popen(
            [os.environ["PROGRAM"], *options, "pon.conf"],
            stdin=cat.stdout if cat else file,
            stdout=grants,
            stderr=errors,
        )
        _, status, usage = os.wait4(process.pid, 0)
        if cat:
            cat.stdout.close()
            cat.wait()

        assert usage.ru_maxrss * 1024 < 64 * MIB, f"it took {usage.ru_maxrss // 1024} MB"
        grants.seek(0)
        errors.seek(0)
        return os.waitstatus_to_exitcode(status), grants.read(), errors.read()


def expect(frames, is_refused):
    """Each of the good frames asks for 7 units."""
    output = "".join(f"frame={n + 1} grants=1:5 unused=5 starved= capped=1\n" for n in range(frames))
    if is_refused:
        expected = (1, output, f"grants: frame {frames + 1}: the line is longer than {MIB} bytes\n")
    else:
        summary = f"summary frames={frames}\nsummary terminal=1 starved=0 capped={frames}\n"
        expected = (0, output + summary, "")

    for source, options in [("file", []), ("file", ["--pace"]), ("pipe", [])]:
        result = replay(source, options)
        assert result == expected, (source, options, result)


def write_frames(*parts):
    with open("frames", "wb") as file:
        file.writelines(parts)


# A recorder made room for its file, and stopped after one frame.
write_frames(b"1:7\n")
os.truncate("frames", 256 * MIB)
expect(1, is_refused=True)

# However much of these has been read, it could still be the start of a good line, or of several.
for filler in [b" ", b"0", b"1:7\r"]:
    write_frames(b"1:7\n", *[filler * (MIB // len(filler))] * 80, b"1:7\n")
    expect(1, is_refused=True)

# The limit counts the line's ending, if it has one.
for earlier, ending, extra in itertools.product([0, 1], [b"", b"\n", b"\r\n"], [0, 1]):
    later = 1 if ending else 0
    write_frames(b"1:7\n" * earlier, (b"1:7" + ending).rjust(MIB + extra), b"1:7\n" * later)
    expect(earlier if extra else earlier + 1 + later, is_refused=extra > 0)

# The limit is for each line, and not for all of them.
write_frames(*[b"1:7\n".rjust(MIB)] * 20)
expect(20, is_refused=False)
