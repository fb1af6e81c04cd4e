#!/usr/bin/env python3
"""Leaves a query of the built program waiting on its pipe while every page is rewritten."""
import os
import subprocess

COMMAND = [os.environ["PROGRAM"], "db"]
LINES = 40000


def run(*arguments, input=""):
    return subprocess.check_output(COMMAND + list(arguments), input=input, text=True, timeout=60)


def size():
    return sum(entry.stat().st_size for entry in os.scandir("db/data"))


def change_every_page(number):
    run("set-status", "picked" if number % 2 else "short", *map(str, range(1, LINES, 8)))


run("init")
run("add-all", input="".join(f"bolt\tA-{id}\t5\n" for id in range(LINES)))
change_every_page(0)
alone = size()

for is_killed in (False, True):
    answer = run("query")
    with subprocess.Popen(COMMAND + ["query"], stdout=subprocess.PIPE, text=True) as query:
        first_row = query.stdout.readline()
        for number in range(1, 21):
            change_every_page(number)
        assert query.poll() is None, "the query didn't wait"
        assert size() <= 2 * alone, f"the store grew from {alone} to {size()} bytes"

        if is_killed:
            query.kill()
        else:
            assert first_row + query.stdout.read() == answer

    change_every_page(0)
    assert size() == alone, f"the store has {size()} bytes, and not {alone}"
