"""What the scripts share. Each runs in an empty folder, with the built program in $PROGRAM."""
import datetime
import os
import pathlib
import subprocess

PROGRAM = os.environ["PROGRAM"]
DAYS = [datetime.date(2026, 1, 1) + datetime.timedelta(days=day) for day in range(365)]
MAX_REPORT_SECONDS = 5


def run(*arguments, store=None, log="", timeout=None):
    """Returns what a command prints, given `log` as its input. The command has to succeed."""
    command = [PROGRAM, *(["--store", store] if store else []), *arguments]
    ended = subprocess.run(command, check=True, input=log.encode(), stdout=subprocess.PIPE, timeout=timeout)
    return ended.stdout.decode()


def files_in(store):
    paths = pathlib.Path(store).rglob("*")
    return {path.name: path.read_bytes() for path in paths if path.is_file()}


def report_year(query):
    return run("returning", query, "--from", str(DAYS[0]), "--through", str(DAYS[-1]))


def timed_report(query):
    """Returns the report of the year by days, and the seconds of CPU time that it took."""
    started = os.times().children_user
    report = report_year(query)
    return report, os.times().children_user - started
