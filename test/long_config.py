#!/usr/bin/env python3
# Checks that no configuration can use up the memory of the built program, $PROGRAM. From a file or
# a pipe, one of up to 1 MiB is read to its end, and a longer one is refused.
import subprocess

from harness import MIB, open_as, run_measured


def run(source):
    """Returns the exit code, the output and the message for pon.conf, and the peak memory."""
    with open_as(source, "pon.conf") as file:
        path = f"/dev/fd/{file.fileno()}" if source == "pipe" else "pon.conf"
        result, memory = run_measured(subprocess.DEVNULL, config=path, pass_fds=[file.fileno()])

    code, output, message = result
    return (code, output, message.replace(path, "pon.conf")), memory


def write_padded_config(size):
    """The capacity ends the first MiB, after a comment that's all NULs."""
    with open("pon.conf", "wb") as file:
        file.write(b"#")
        file.seek(min(size, MIB) - len(b"\ncapacity 1"))
        file.write(b"\ncapacity 1")
        file.truncate(size)


ACCEPTED = (0, "summary frames=0\n", "")
REFUSED = (2, "", "grants: pon.conf: a configuration may have up to 1048576 bytes\n")

for source in ["file", "pipe"]:
    write_padded_config(100)
    _, usual_memory = run(source)

    for size, expected in [(256 * MIB, REFUSED), (MIB + 1, REFUSED), (MIB, ACCEPTED)]:
        write_padded_config(size)
        result, memory = run(source)
        assert memory < usual_memory + 4 * MIB, (source, size, f"it took {memory // MIB} MB")
        assert result == expected, (source, size, result)
