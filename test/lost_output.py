#!/usr/bin/env python3
# Checks that the built program, $PROGRAM, exits with 2 when output is lost.
import os
import subprocess

with open("pon.conf", "w") as config:
    print("capacity 10\nterminal 1 assured 2 maximum 5 weight 1", file=config)

with open("/dev/full", "w") as full:
    run = subprocess.run(
        [os.environ["PROGRAM"], "pon.conf"],
        input="1:7\nnonsense\n",
        stdout=full,
        stderr=subprocess.PIPE,
        text=True,
    )
assert (run.returncode, run.stderr) == (2, "grants: standard output: the disk is full\n"), run
