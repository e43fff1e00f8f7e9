#!/usr/bin/env python3
"""Imports one row while reports keep overlapping."""
import concurrent.futures
import datetime
import os
import subprocess
import threading
import time

SHELLS = 3
MAX_SECONDS = 10
REPORT = ["returning", "all", "--from", "2026-01-01", "--through", "2026-12-31"]


def run(*arguments, log=None, timeout=None):
    command = [os.environ["PROGRAM"], *arguments]
    return subprocess.run(command, check=True, input=log, stdout=subprocess.PIPE, text=True, timeout=timeout).stdout


def repeat_report(stop):
    while not stop.is_set():
        run(*REPORT)


def main():
    days = [datetime.date(2026, 1, 1) + datetime.timedelta(days=day) for day in range(365)]
    rows = (f"{days[row // 1000]}T20:00:00Z,jazz,{row % 30_000}\n" for row in range(365_000))
    run("init")
    run("import", "-", log="time,show,token\n" + "".join(rows))

    stop = threading.Event()
    with concurrent.futures.ThreadPoolExecutor(SHELLS) as pool:
        shells = [pool.submit(repeat_report, stop) for _ in range(SHELLS)]
        try:
            time.sleep(1)
            started = time.monotonic()
            run("import", "-", log="time,show,token\n2026-10-05T18:00:00Z,news,a\n", timeout=MAX_SECONDS)
            print(f"the import took {time.monotonic() - started:.2f} s")
        finally:
            stop.set()
    for shell in shells:
        shell.result()
    assert run("count", "news") == "1 listener (exact)\n"


main()
