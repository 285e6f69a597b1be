#!/usr/bin/env python3
"""Deletes large tenants on a real disk, with a kill partway, and checks the budget and the shares.

ENTRIES sets how many files each of the two tenants has.
"""
import os
import subprocess
import time

ENTRIES = int(os.environ.get("ENTRIES", 50_000))
GENTLY = [os.environ["PROGRAM"], "srv"]
RUN = GENTLY + ["run", "--slow-probe", "1m"]


def files_below(top):
    return sum(len(names) for _, _, names in os.walk(top))


def removed():
    return [ENTRIES - files_below(f"srv/.gently/deleting/{id}") for id in (1, 2)]


for tenant, per_folder in [("flat", ENTRIES), ("bushy", 100)]:
    for index in range(ENTRIES):
        folder = f"srv/{tenant}/{index // per_folder}"
        if index % per_folder == 0:
            os.makedirs(folder)
        os.close(os.open(f"{folder}/{index}", os.O_CREAT | os.O_WRONLY))
    subprocess.run(GENTLY + ["retire", tenant, "--cool-off", "0s"], check=True)

began = time.monotonic()
worker = subprocess.Popen(RUN + ["--budget", "100", "--interval", "100ms"])
try:
    while len(os.listdir("srv/.gently/deleting")) < 2:
        assert time.monotonic() - began < 60, "the worker never began"
        time.sleep(0.01)
    while sum(removed()) < 1000:
        assert time.monotonic() - began < 60, "the worker got nowhere"
finally:
    worker.kill()
    worker.wait()
intervals = int((time.monotonic() - began) / 0.1)

flat, bushy = removed()
assert flat + bushy <= 100 * intervals, (flat, bushy, intervals)

# Each folder of 100 files takes two more turns.
assert abs(flat - bushy - 2 * (bushy // 100)) <= 3, (flat, bushy)

began = time.monotonic()
subprocess.run(RUN + ["--budget", "50000", "--interval", "1ms", "--until-idle"], check=True)
print(f"the rest took {time.monotonic() - began:.1f} s")
assert os.listdir("srv/.gently/deleting") == []
