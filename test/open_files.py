#!/usr/bin/env python3
"""Deletes more large folders at once than the worker may have open files.

Whatever the limit and the trees' shapes, every due tenant has to go, with no warning.
"""
import os
import random
import resource
import subprocess

# With names this long, a folder of this many files is too much to list at one go.
NAME_BYTES = 255
FILES = 700


def fill(folder):
    os.makedirs(folder)
    for index in range(FILES):
        os.close(os.open(f"{folder}/{index:0{NAME_BYTES}}", os.O_CREAT | os.O_WRONLY))


def retire(root, tenant, cool_off):
    command = [os.environ["PROGRAM"], root, "retire", tenant, "--cool-off", cool_off]
    subprocess.run(command, check=True, stdout=subprocess.DEVNULL)


def expect_all_deleted(root, limit):
    options = ["--until-idle", "--interval", "1ms", "--slow-probe", "1m"]
    done = subprocess.run(
        [os.environ["PROGRAM"], root, "run", *options],
        preexec_fn=lambda: resource.setrlimit(resource.RLIMIT_NOFILE, (limit, limit)),
        capture_output=True,
        text=True,
        timeout=60,
    )
    assert done.returncode == 0 and "gently:" not in done.stderr, (root, done.stderr[:500])
    assert os.listdir(f"{root}/.gently/deleting") == []


for number in range(40):
    fill(f"many/{number}")
    retire("many", str(number), "0s")
expect_all_deleted("many", 32)

# Tenants that are only being counted hold folders open too, and one tenant can hold many.
draw = random.Random(1)
for limit in [20, 23, 26, 31]:  # An idle worker has 14 files open.
    root = f"limit-{limit}"
    for number in range(6):
        for depth in range(draw.randint(1, 5)):
            fill(f"{root}/{number}{'/inner' * depth}")
        retire(root, str(number), draw.choice(["0s", "0s", "1h"]))
    expect_all_deleted(root, limit)
