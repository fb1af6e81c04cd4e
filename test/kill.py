#!/usr/bin/env python3
"""Kills the built program at random moments, as it writes and as it recovers."""
import os
import random
import subprocess
import time

COMMAND = [os.environ["PROGRAM"], "db"]
rng = random.Random(1)


def run(*arguments):
    return subprocess.check_output(COMMAND + list(arguments), text=True)


def run_and_kill(within, arguments):
    """Returns whether the command printed anything, which for a change is its acknowledgment."""
    with open("rows") as rows:
        process = subprocess.Popen(COMMAND + arguments, stdin=rows, stdout=subprocess.PIPE)
    time.sleep(rng.uniform(0, within))
    process.kill()
    output, _ = process.communicate()
    assert process.returncode in (0, -9), (arguments, process.returncode)
    return bool(output)


def statuses(method, *arguments):
    *rows, report = run("query", *arguments).splitlines()
    assert report == f"# {len(rows)} matched, {method}", report
    return {int(row.split("\t")[0]): row.split("\t")[5] for row in rows}


with open("rows", "w") as rows:
    rows.write("bolt\tA-1\t5\n" * 3)
run("init", "--page-lines", "8")
run("create-index", "open", "status = open")

lines, within, interrupted = {}, 0.01, 0
for _ in range(300):
    if not lines or rng.random() < 0.4:
        change = {len(lines) + at: "open" for at in (1, 2, 3)}
        arguments = ["add-all"]
    else:
        status = rng.choice(["open", "picked", "short"])
        change = {id: status for id in rng.sample(sorted(lines), 3)}
        arguments = ["set-status", status, *map(str, change)]

    # The delay adapts to the machine, so that about half of the changes are interrupted.
    acknowledged = run_and_kill(within, arguments)
    within *= 0.9 if acknowledged else 1.1
    interrupted += not acknowledged
    for _ in range(2):
        run_and_kill(within, ["verify"])

    found = statuses("scanned everything")
    assert found == {**lines, **change} or (not acknowledged and found == lines), arguments
    lines = found
    open_lines = {id: status for id, status in lines.items() if status == "open"}
    assert statuses("used index open", "status = open") == open_lines
    run("verify")

assert 30 < interrupted < 270, f"{interrupted} of 300 changes were interrupted"
