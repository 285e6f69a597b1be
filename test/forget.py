#!/usr/bin/env python3
"""Forgets many tenants on a real disk, beside a worker and a hold, and with a kill partway.

TENANTS sets how many have been deleted.
"""
import json
import os
import signal
import subprocess
import time
from pathlib import Path

TENANTS = int(os.environ.get("TENANTS", 10_000))
GENTLY = [os.environ["PROGRAM"], "srv"]
FORGET = ["forget", "2026-01-01"]
TRASH = Path("srv/.gently")
THEN = "2026-01-01T00:00:00Z"


def gently(*arguments):
    return subprocess.check_output(GENTLY + list(arguments), text=True, timeout=120)


def retire(name):
    os.makedirs(f"srv/{name}")
    gently("retire", name, "--hold", "audit")


retire("kept")
numbers = range(2, TENANTS + 2)
for number in numbers:
    for folder, saved in {
        "terms": {"name": f"former{number}", "retired_at": THEN, "cooling_ends": THEN},
        "deleted": {"deleted_at": THEN, "removed": {"entries": 2, "bytes": 4096, "turns": 3}},
        "holds": {"labels": [], "releases": 1},
    }.items():
        (TRASH / folder / str(number)).write_text(json.dumps(saved))

worker = subprocess.Popen(GENTLY + ["run"])
forget = subprocess.Popen(GENTLY + FORGET, stdout=subprocess.DEVNULL)
try:
    while (TRASH / "deleted/2").exists() and forget.poll() is None:
        time.sleep(0.001)

    # Even a forget that's suspended in the middle keeps no hold waiting.
    forget.send_signal(signal.SIGSTOP)
    assert gently("hold", "kept", "case-17") == "kept is on hold\n"
    forget.kill()
    forget.wait()

    named = [number for number in numbers if (TRASH / f"terms/{number}").exists()]
    lines = [f"former{number}, number {number}, is forgotten" for number in named]
    began = time.monotonic()
    assert gently(*FORGET).splitlines() == (lines or ["No tenant was forgotten."])
    print(f"finishing {len(named)} took {time.monotonic() - began:.1f} s")
    assert worker.poll() is None
finally:
    for process in (worker, forget):
        process.kill()
        process.wait()

assert os.listdir(TRASH / "terms") == os.listdir(TRASH / "holds") == ["1"]
assert os.listdir(TRASH / "deleted") == []
retire("next")
assert [row.split()[:2] for row in gently("status").splitlines()[1:3]] == [
    ["1", "kept"],
    [str(TENANTS + 2), "next"],
]
