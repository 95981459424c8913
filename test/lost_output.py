#!/usr/bin/env python3
"""Has the built program, PROGRAM, print its table where nothing can be written."""
import os, subprocess


def print_table(output):
    command = [os.environ["PROGRAM"], "--table"]
    return subprocess.run(command, stdin=subprocess.DEVNULL, stdout=output, stderr=subprocess.PIPE)


with open("/dev/full", "wb") as full_disk:
    ended = print_table(full_disk)
assert ended.returncode == 1 and b"can't print the table" in ended.stderr, ended

reader, writer = os.pipe()
os.close(reader)
ended = print_table(writer)
assert ended.returncode == 141 and ended.stderr == b"", ended
