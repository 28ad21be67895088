#!/usr/bin/env python3
# Checks that a line that goes on and on can't use up the memory of the built program, $PROGRAM.
import os
import subprocess

MIB = 1 << 20

with open("pon.conf", "w") as config:
    print("capacity 10\nterminal 1 assured 2 maximum 5 weight 1", file=config)

# A recorder made room for its file, and stopped after one frame.
with open("frames", "w") as file:
    file.write("1:7\n")
    file.truncate(256 * MIB)

with open("frames") as file:
    process = subprocess.Popen([os.environ["PROGRAM"], "pon.conf"], stdin=file)
_, status, usage = os.wait4(process.pid, 0)
assert os.waitstatus_to_exitcode(status) == 1
assert usage.ru_maxrss * 1024 < 64 * MIB, f"it took {usage.ru_maxrss // 1024} MB"
