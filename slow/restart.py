#!/usr/bin/env python3
"""Restarts a slow worker on a real disk, and checks that status goes on warning of the promise.

It takes eight minutes. Run it after `stet build`, with PROGRAM=tmp/main.
"""
import os
import signal
import subprocess
import tempfile
import time
from concurrent.futures import ThreadPoolExecutor

WARNING = "looks out of reach: there's too much work for the current pace"


def check_restart(stop):
    with tempfile.TemporaryDirectory() as root:
        gently = [os.environ["PROGRAM"], root]
        run = gently + ["run", "--interval", "100ms", "--budget", "50", "--slow-probe", "1us"]

        def expect_warning():
            status = subprocess.run(gently + ["status"], capture_output=True, text=True)
            assert status.returncode == 3 and WARNING in status.stdout, (stop, status.stdout)

        os.mkdir(f"{root}/big")
        for index in range(20_000):
            os.close(os.open(f"{root}/big/{index}", os.O_CREAT | os.O_WRONLY))
        promise = time.strftime("%Y-%m-%dT%H:%M:%SZ", time.gmtime(time.time() + 30 * 60))
        subprocess.run(gently + ["retire", "big", "--cool-off", "0s", "--promise", promise], check=True)

        worker = subprocess.Popen(run)
        try:
            time.sleep(6 * 60)
            expect_warning()
            worker.send_signal(stop)
            worker.wait()

            worker = subprocess.Popen(run)
            for _ in range(120):
                time.sleep(1)
                expect_warning()
        finally:
            worker.kill()
            worker.wait()


with ThreadPoolExecutor() as pool:
    list(pool.map(check_restart, [signal.SIGTERM, signal.SIGKILL]))
