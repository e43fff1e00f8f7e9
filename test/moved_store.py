#!/usr/bin/env python3
"""Puts another store in the place of one that an import is saving."""
import os
import pathlib
import signal
import subprocess
import time

PROGRAM = os.environ["PROGRAM"]
SHOWS = 4000


def run(store, *arguments, log=None):
    command = [PROGRAM, "--store", store, *arguments]
    return subprocess.run(command, check=True, input=log, stdout=subprocess.PIPE, text=True).stdout


def files_in(store):
    paths = pathlib.Path(store).rglob("*")
    return {path.name: path.read_bytes() for path in paths if path.is_file()}


def main():
    rows = (f"2026-10-05T20:00:00Z,s{number},t{number}\n" for number in range(SHOWS))
    pathlib.Path("big.csv").write_text("time,show,token\n" + "".join(rows))
    run("audience", "init")
    run("other", "init")
    run("other", "import", "-", log="time,show,token\n2026-01-05T20:00:00Z,jazz,a\n")
    before = files_in("other")

    with subprocess.Popen([PROGRAM, "import", "big.csv"]) as importer:
        while importer.poll() is None and not os.listdir("audience/sketches"):
            time.sleep(0.001)
        importer.send_signal(signal.SIGSTOP)
        os.rename("audience", "last_term")
        os.rename("other", "audience")
        importer.send_signal(signal.SIGCONT)

    assert files_in("audience") == before, "the other store was changed"
    assert importer.returncode == 0
    assert run("last_term", "count", "all") == f"{SHOWS:,} listeners (exact)\n"
    run("last_term", "verify")


main()
