#!/usr/bin/env python3
"""Holds tenants on a real disk, while the worker is in a batch that would go on for minutes."""
import contextlib
import os
import signal
import subprocess
import time

GENTLY = [os.environ["PROGRAM"], "srv"]
RUN = ["run", "--budget", "1000000000", "--interval", "1ms", "--slow-probe", "1m"]
TENANTS = {"acme": 1, "bolt": 2}

# A file that's this sparse is still cut a step at a time, which takes eight million turns.
DATA_BYTES = 32 << 20
LENGTH = 1000 * DATA_BYTES


def gently(*arguments, timeout=60):
    command = GENTLY + list(arguments)
    return subprocess.check_output(command, text=True, timeout=timeout)


def left(name):
    path = f"srv/.gently/deleting/{TENANTS[name]}/file"
    return os.path.getsize(path) if os.path.exists(path) else LENGTH


def wait_for_cut(name):
    began, before = time.monotonic(), left(name)
    while left(name) == before:
        assert time.monotonic() - began < 60, "the worker got nowhere"
        time.sleep(0.001)


@contextlib.contextmanager
def busy_worker():
    worker = subprocess.Popen(GENTLY + RUN + ["--step-kib", "4"], stdout=subprocess.DEVNULL)
    try:
        for name in TENANTS:
            wait_for_cut(name)
        yield worker
    finally:
        worker.kill()
        worker.wait()


def release_all():
    for name in TENANTS:
        assert gently("release", name, "case-17") == f"{name} is released\n"


for name in TENANTS:
    os.makedirs(f"srv/{name}")
    with open(f"srv/{name}/file", "wb") as file:
        file.write(b"x" * DATA_BYTES)
        file.truncate(LENGTH)
    gently("retire", name, "--cool-off", "0s")

# The first is held while the other keeps the batch going, and the second while it has every turn.
with busy_worker():
    held = {}
    for name in TENANTS:
        wait_for_cut(name)
        answer = gently("hold", name, "case-17", timeout=2)
        held[name] = left(name)
        assert answer == f"{name} is on hold, but its deletion had begun\n"
    time.sleep(0.2)
assert gently(*RUN, "--until-idle") == ""
assert held == {name: left(name) for name in TENANTS}
release_all()

# A suspended worker may be in a turn, and then that tenant's hold mustn't answer until it's over.
for _ in range(10):
    with busy_worker() as worker:
        worker.send_signal(signal.SIGSTOP)
        os.waitpid(worker.pid, os.WUNTRACED)
        holds = {
            name: subprocess.Popen(GENTLY + ["hold", name, "case-17"], stdout=subprocess.DEVNULL)
            for name in TENANTS
        }
        time.sleep(0.2)
        held = {name: left(name) for name, hold in holds.items() if hold.poll() == 0}
        worker.send_signal(signal.SIGCONT)
        assert [hold.wait(60) for hold in holds.values()] == [0, 0]
        time.sleep(0.05)
        assert held == {name: left(name) for name in held}
    release_all()

gently(*RUN, "--until-idle")
assert os.listdir("srv/.gently/deleting") == []
