#!/usr/bin/env python3
"""Deletes a huge log on a real disk, while a leftover program writes to it."""
import json
import os
import subprocess
import time

GENTLY = [os.environ["PROGRAM"], "srv"]
RUN = ["run", "--until-idle", "--budget", "8", "--interval", "10ms", "--slow-probe", "1m"]
STEP_KIB = 64
STEPS = 256
SMALL_FILES = 100

# The first was started with `>`. The second, with `>>`, adds more than a batch cuts.
WRITERS = [("wb", b"tick\n"), ("ab", b"x" * (5 * STEP_KIB << 10))]

for number, (mode, line) in enumerate(WRITERS, 1):
    os.makedirs("srv/acme")
    for index in range(SMALL_FILES):
        os.close(os.open(f"srv/acme/{index}", os.O_CREAT | os.O_WRONLY))
    with open("srv/acme/app.log", mode, buffering=0) as log:
        log.write(b"x" * (STEPS * STEP_KIB << 10))
        subprocess.run(GENTLY + ["retire", "acme", "--cool-off", "0s"], check=True)
        length = log.tell()
        began, has_been_cut = time.monotonic(), False
        worker = subprocess.Popen(GENTLY + RUN + ["--step-kib", str(STEP_KIB)])
        try:
            while worker.poll() is None:
                assert time.monotonic() - began < 60, "the worker got nowhere"
                found = os.fstat(log.fileno())
                has_been_cut = has_been_cut or found.st_size < length
                if has_been_cut and found.st_nlink > 0:
                    log.write(line)
                time.sleep(0.005)
        finally:
            worker.kill()
            worker.wait()

    assert worker.returncode == 0 and os.listdir("srv/.gently/deleting") == []
    with open(f"srv/.gently/deleted/{number}") as receipt:
        turns = json.load(receipt)["removed"]["turns"]

    # The top folder takes two turns.
    assert turns == STEPS + SMALL_FILES + 2, turns
