#!/usr/bin/env python3
"""Has four pickers work through the built program at once, and kills their commands at random."""
import os
import random
import subprocess
from concurrent.futures import ThreadPoolExecutor

COMMAND = [os.environ["PROGRAM"], "db"]
ITEMS, QUANTITY = 40, 6


def run(*arguments, input=""):
    return subprocess.check_output(COMMAND + list(arguments), input=input, text=True)


def rows_in(answer):
    return [row.split("\t") for row in answer.splitlines() if not row.startswith("#")]


class Picker:
    def __init__(self, name):
        self.name, self.rng, self.within = name, random.Random(name), 0.01
        self.fetched, self.kills = {}, 0

    def run_or_kill(self, *arguments):
        """Returns what the command printed, or None if it was killed."""
        process = subprocess.Popen(COMMAND + list(arguments), stdout=subprocess.PIPE, text=True)
        try:
            process.wait(self.rng.uniform(0, self.within))
        except subprocess.TimeoutExpired:
            process.kill()
        output, _ = process.communicate()
        assert process.returncode in (0, -9), (arguments, process.returncode)

        # The delay adapts to the machine, so that about half of the commands are killed.
        self.within *= 1.1 if process.returncode else 0.9
        self.kills += process.returncode != 0
        return None if process.returncode else output

    def held(self):
        return rows_in(run("query", f"status = taken and picker = {self.name}"))

    def work(self):
        while True:
            answer = self.run_or_kill("take", self.name, "--count", "2")
            held = self.held()
            if answer is not None:
                assert rows_in(answer) == held, (answer, held)
                if not held:
                    return

            if self.rng.random() < 0.2:
                while self.held():
                    self.run_or_kill("release", self.name)
                continue

            for row in held:
                count = self.fetched[row[0]] = str(self.rng.randint(1, int(row[3])))
                while row in self.held():
                    self.run_or_kill("confirm", self.name, row[0], count, "--rest", "D-9")


run("init", "--page-lines", "8")
run("create-index", "open", "status = open")
run("create-index", "taken", "status = taken")
run("add-all", input="".join(f"item-{item}\tA-1\t{QUANTITY}\n" for item in range(ITEMS)))

pickers = [Picker(name) for name in ("ann", "bob", "cy", "di")]
with ThreadPoolExecutor(len(pickers)) as pool:
    list(pool.map(Picker.work, pickers))

# Each line was fetched by one picker, as recorded, and each item's picks add up to what was ordered.
lines = rows_in(run("query", "--long"))
picks = [(id, picker.name, count) for picker in pickers for id, count in picker.fetched.items()]
assert sorted(picks) == sorted((line[0], line[6], line[7]) for line in lines)
for item in range(ITEMS):
    assert sum(int(line[7]) for line in lines if line[1] == f"item-{item}") == QUANTITY, item

run("verify")
assert sum(picker.kills for picker in pickers) > 20
