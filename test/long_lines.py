#!/usr/bin/env python3
# Checks that no line can use up the memory of the built program, $PROGRAM. However the frames
# arrive, a line of up to 1 MiB is a frame, and a longer one is refused after the frames before it.
import itertools
import os

from harness import MIB, open_as, run_measured, write_config, write_frames

write_config(10, {1: (2, 5, 1)})


def expect(frames, is_refused):
    """Each of the good frames asks for 7 units."""
    output = "".join(f"frame={n + 1} grants=1:5 unused=5 starved= capped=1\n" for n in range(frames))
    if is_refused:
        expected = (1, output, f"grants: frame {frames + 1}: the line is longer than {MIB} bytes\n")
    else:
        summary = f"summary frames={frames}\nsummary terminal=1 starved=0 capped={frames}\n"
        expected = (0, output + summary, "")

    for source, options in [("file", []), ("file", ["--pace"]), ("pipe", [])]:
        with open_as(source, "frames") as stdin:
            result, memory = run_measured(stdin, options)
        assert memory < 64 * MIB, f"it took {memory // MIB} MB"
        assert result == expected, (source, options, result)


# A recorder made room for its file, and stopped after one frame.
write_frames(b"1:7\n")
os.truncate("frames", 256 * MIB)
expect(1, is_refused=True)

# However much of these has been read, it could still be the start of a good line, or of several.
for filler in [b" ", b"0", b"1:7\r"]:
    write_frames(b"1:7\n", *[filler * (MIB // len(filler))] * 80, b"1:7\n")
    expect(1, is_refused=True)

# The limit counts the line's ending, if it has one.
for earlier, ending, extra in itertools.product([0, 1], [b"", b"\n", b"\r\n"], [0, 1]):
    later = 1 if ending else 0
    write_frames(b"1:7\n" * earlier, (b"1:7" + ending).rjust(MIB + extra), b"1:7\n" * later)
    expect(earlier if extra else earlier + 1 + later, is_refused=extra > 0)

# The limit is for each line, and not for all of them.
write_frames(*[b"1:7\n".rjust(MIB)] * 20)
expect(20, is_refused=False)
