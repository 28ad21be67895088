#!/usr/bin/env python3
# Checks that no configuration can use up the memory of the built program, $PROGRAM. From a file or
# a pipe, one of up to 1 MiB is read to its end, and a longer one is refused.
import os
import subprocess

MIB = 1 << 20


def run(source):
    """Returns the exit code, the output and the message for pon.conf, and the peak memory."""
    with open("pon.conf") as file, open("grants", "w+") as grants, open("errors", "w+") as errors:
        cat = source == "pipe" and subprocess.Popen("cat", stdin=file, stdout=subprocess.PIPE)
        descriptor = (cat.stdout if cat else file).fileno()
        path = f"/dev/fd/{descriptor}" if cat else "pon.conf"
        process = subprocess.Popen(
            [os.environ["PROGRAM"], path],
            stdin=subprocess.DEVNULL,
            stdout=grants,
            stderr=errors,
            pass_fds=[descriptor],
        )
        _, status, usage = os.wait4(process.pid, 0)
        if cat:
            cat.stdout.close()
            cat.wait()

        grants.seek(0)
        errors.seek(0)
        message = errors.read().replace(path, "pon.conf")
        return (os.waitstatus_to_exitcode(status), grants.read(), message), usage.ru_maxrss * 1024


def write_config(size):
    """The capacity ends the first MiB, after a comment that's all NULs."""
    with open("pon.conf", "wb") as file:
        file.write(b"#")
        file.seek(min(size, MIB) - len(b"\ncapacity 1"))
        file.write(b"\ncapacity 1")
        file.truncate(size)


ACCEPTED = (0, "summary frames=0\n", "")
REFUSED = (2, "", "grants: pon.conf: a configuration may have up to 1048576 bytes\n")

for source in ["file", "pipe"]:
    write_config(100)
    _, usual_memory = run(source)

    for size, expected in [(256 * MIB, REFUSED), (MIB + 1, REFUSED), (MIB, ACCEPTED)]:
        write_config(size)
        result, memory = run(source)
        assert memory < usual_memory + 4 * MIB, (source, size, f"it took {memory // MIB} MB")
        assert result == expected, (source, size, result)
