#!/usr/bin/env python3
"""Runs the built program, $PROGRAM, with an old reader that dies while it reads the notes."""

import contextlib
import os
import signal
import subprocess
import time
from pathlib import Path

COMMANDS = ["expand notes", "vessels finds notes", "pots finds notes"]

Path("finds").write_text("fragment,layer,clay,rim\n1041.1,101,grey,60\n1041.2,101,grey,40\n")
Path("notes").write_text("1041.1 + .2\n" * 200_000)


def start(command, **variables):
    return subprocess.Popen(
        [os.environ["PROGRAM"], *command.split()],
        env=os.environ | variables,
        stdout=subprocess.PIPE,
        stderr=subprocess.PIPE,
        text=True,
    )


def expect_old_reader_failed(program):
    stdout, stderr = program.communicate(timeout=120)
    assert (program.returncode, stdout[:100]) == (3, ""), (program.args, program.returncode, stderr)
    assert "potsherd: the old reader failed: " in stderr, stderr


def descendants(pid):
    for children in Path(f"/proc/{pid}/task").glob("*/children"):
        for child in map(int, children.read_text().split()):
            yield child
            yield from descendants(child)


def busy_python(program):
    """Waits until the program's Python holds far more memory than it needs to start."""
    while program.poll() is None:
        with contextlib.suppress(FileNotFoundError, ProcessLookupError):  # A thread may have ended.
            for pid in descendants(program.pid):
                pages = int(Path(f"/proc/{pid}/statm").read_text().split()[1])
                if pages * os.sysconf("SC_PAGE_SIZE") > 40 << 20:
                    return pid
        time.sleep(0.005)
    raise AssertionError("the program ended before its Python was seen at work")


for command in COMMANDS:
    expect_old_reader_failed(start(command, STET_FOREIGN_MB="50"))

    program = start(command)
    os.kill(busy_python(program), signal.SIGKILL)
    expect_old_reader_failed(program)
