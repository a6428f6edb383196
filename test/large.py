#!/usr/bin/env python3
"""Runs the built program on routines far larger than anyone writes, each with and without a leak."""
import os
import re
import subprocess


def check(lines, equation, exit_code, wanted, option="--expect"):
    with open("large.py", "w") as file:
        file.write("def tally(ballots):\n" + "".join(f"    {line}\n" for line in lines))
    command = [os.environ["PROGRAM"], "large.py", option, equation]
    answer = subprocess.run(command, capture_output=True, text=True)
    assert answer.returncode == exit_code and wanted in answer.stdout, answer.stderr or answer.stdout[:2000]


def check_both_ways(lines, equation):
    """The last line counts a ballot, so one is lost without it."""
    check(lines, equation, 0, f"holds: {equation}")
    check([*lines[:-1], "    else: pass"], equation, 1, "the left side ends 1 more than the right")


candidates = [f"votes_{number}" for number in range(200)]
wide = [f"{name} = 0" for name in ["received", *candidates]]
wide += ["for ballot in ballots:", "    received += 1", "    if ballot.choice == 1: votes_1 += 1"]
wide += [f"    elif ballot.choice == {number}: votes_{number} += 1" for number in range(2, 200)]
check_both_ways([*wide, "    else: votes_0 += 1"], "received == " + " + ".join(candidates))

loop = ["for ballot in ballots:", "    received += 1", "    if ballot: counted += 1", "    else: rejected += 1"]
check_both_ways(["received = counted = rejected = 0", *loop * 2500], "received == counted + rejected")

start = ["received = box.size = pending = len(ballots)", "counted = rejected = 0"]
moves = ["for ballot in ballots:", "    size = moved = ballot.count()", "    received += size", "    pending += moved - 1"]
moves += ["    if ballot: counted += 1", "    else: rejected += 1"]
check_both_ways([*start, *moves * 1700], "received == pending + counted + rejected")

batches = ["for batch in ballots:", "    received += len(batch)", "    done.append(batch); log(batch.name)"]
batches += ["    if batch.is_sealed: counted += len(batch)", "    else: rejected += len(batch)"]
start = ["received = counted = rejected = 0", "done = []"]
check([*start, *batches * 2000], "received == counted + rejected", 0, "holds: ")
check([*start, *batches * 2000, "    batch.pop(); counted += len(batch)"], "received == counted + rejected", 1, "-<len(batch)")

boxes = [f"box_{number}" for number in range(200)]
readings = [f"{counter} += len({box}); log(received)" for counter in ["received", "counted"] for box in boxes]
check(["received = counted = 0", *(f"{box} = load()" for box in boxes), *readings], "received == counted", 0, "holds: ")

sizes = ["for box in ballots:", "    size = box.count()", "    if box.is_blank: size = ''", "    received += size + 1"]
sizes += ["    counted += size", "    if box: counted += 1", "    else: counted += 1"]
check_both_ways(["received = counted = 0", *sizes * 1400], "received == counted")

copies = ["if ballots: size, kept = kept, size", "if ballots: same = size"]
check(["size = kept = 0", "if ballots: kept = ''", *copies * 5000, "same = size"], "same == size", 1, "size may be a list")

held = [re.sub(r"\b(received|votes_\d+)", r"ballots.\1", line) for line in [*wide, "    else: votes_0 += 1"]]
balance = "ballots.received == " + " + ".join(f"ballots.{name}" for name in candidates)
check_both_ways(held, balance)
check(held[201:], balance, 0, f"kept: {balance}", "--keep")
check([*held[201:-1], "    else: ballots.votes_0 += 0"], balance, 1, "the left side ends 1 more than the right", "--keep")

keyed = ["for ballot in ballots:", '    totals["received"] += 1', "    votes[ballot.choice] += 1; log(ballot)"]
keyed += ['    if ballot: totals["counted"] += 1', '    else: totals["rejected"] += 1']
balance = 'totals["received"] == totals["counted"] + totals["rejected"]'
start = 'totals = {"received": 0, "counted": 0, "rejected": 0}'
check_both_ways([start, *keyed * 2000], balance)
check([start, *keyed * 2000], balance, 0, f"kept: {balance}", "--keep")
