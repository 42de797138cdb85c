#!/usr/bin/env python3
"""Checks that a report which is cut short never passes for a whole one."""
import os
import subprocess

from support.university import write_session

write_session("in", students=100, subjects=1)
reader, closed_pipe = os.pipe()
os.close(reader)
for output in [closed_pipe, os.open("/dev/full", os.O_WRONLY)]:
    command = [os.environ["PROGRAM"], "in", "--effort", "0"]
    done = subprocess.run(command, stdout=output, stderr=subprocess.PIPE, text=True)
    assert done.returncode == 3 and "the output is incomplete" in done.stderr, done
