#!/usr/bin/env python3
"""Imports one row while reports keep overlapping."""
import concurrent.futures
import threading
import time

from helpers import DAYS, report_year, run

SHELLS = 3
MAX_SECONDS = 10


def repeat_report(stop):
    while not stop.is_set():
        report_year("all")


def main():
    rows = (f"{DAYS[row // 1000]}T20:00:00Z,jazz,{row % 30_000}\n" for row in range(365_000))
    run("init")
    run("import", "-", log="time,show,token\n" + "".join(rows))

    stop = threading.Event()
    with concurrent.futures.ThreadPoolExecutor(SHELLS) as pool:
        shells = [pool.submit(repeat_report, stop) for _ in range(SHELLS)]
        try:
            time.sleep(1)
            started = time.monotonic()
            run("import", "-", log="time,show,token\n2026-10-05T18:00:00Z,news,a\n", timeout=MAX_SECONDS)
            print(f"the import took {time.monotonic() - started:.2f} s")
        finally:
            stop.set()
    for shell in shells:
        shell.result()
    assert run("count", "news") == "1 listener (exact)\n"


main()
