"""Runs the built program, and takes its report apart."""
import os
import re
import subprocess
from dataclasses import dataclass, field


@dataclass
class Exit:
    printed: list = field(default_factory=list)
    accepted: list = field(default_factory=list)
    refused: dict = field(default_factory=dict)  # The lines of each equation's drift.
    kept: list = field(default_factory=list)
    not_kept: dict = field(default_factory=dict)


def report_on(source, expected=(), kept=()):
    """Each routine's exits, by their titles."""
    with open("made_up.py", "w") as file:
        file.write(source)
    command = [os.environ["PROGRAM"], "made_up.py", *(f"--expect={equation}" for equation in expected)]
    command += [f"--keep={equation}" for equation in kept]
    answer = subprocess.run(command, capture_output=True, text=True)
    assert not answer.stderr, answer.stderr
    assert answer.returncode == int("NOT ESTABLISHED" in answer.stdout or "NOT KEPT" in answer.stdout)

    routines = {}
    for line in answer.stdout.splitlines():
        if found := re.fullmatch(r"(\S+), line \d+", line):
            exits = routines[found[1]] = {}
        elif found := re.match(r"  at the (end|\w+ on line \d+)", line):
            current = exits[found[1]] = Exit()
        elif found := re.fullmatch(r"      (.*)", line):
            drift.append(found[1])
        elif found := re.fullmatch(r"    NOT ESTABLISHED: (.*)", line):
            drift = current.refused[found[1]] = []
        elif found := re.fullmatch(r"    NOT KEPT: (.*)", line):
            drift = current.not_kept[found[1]] = []
        elif found := re.fullmatch(r"    kept: (.*)", line):
            current.kept.append(found[1])
        elif found := re.fullmatch(r"    holds: (.*)", line):
            current.accepted.append(found[1])
        elif found := re.fullmatch(r"    (.* == .*)", line):
            current.printed.append(found[1])
    return routines
