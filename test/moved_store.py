#!/usr/bin/env python3
"""Puts another store in the place of one that an import is saving."""
import os
import pathlib
import signal
import subprocess
import time

from helpers import PROGRAM, files_in, run

SHOWS = 4000


def main():
    rows = (f"2026-10-05T20:00:00Z,s{number},t{number}\n" for number in range(SHOWS))
    pathlib.Path("big.csv").write_text("time,show,token\n" + "".join(rows))
    run("init", store="audience")
    run("init", store="other")
    run("import", "-", store="other", log="time,show,token\n2026-01-05T20:00:00Z,jazz,a\n")
    before = files_in("other")

    with subprocess.Popen([PROGRAM, "import", "big.csv"]) as importer:
        while importer.poll() is None and not os.listdir("audience/sketches"):
            time.sleep(0.001)
        importer.send_signal(signal.SIGSTOP)
        os.rename("audience", "last_term")
        os.rename("other", "audience")
        importer.send_signal(signal.SIGCONT)

    assert files_in("audience") == before, "the other store was changed"
    assert importer.returncode == 0
    assert run("count", "all", store="last_term") == f"{SHOWS:,} listeners (exact)\n"
    run("verify", store="last_term")


main()
