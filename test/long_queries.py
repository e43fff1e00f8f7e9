#!/usr/bin/env python3
"""Times reports of a year by days, for 30,000 listeners, on queries of many shows or periods."""
import hashlib
import random

from helpers import DAYS, MAX_REPORT_SECONDS, run, timed_report

SHOWS = [f"s{number}" for number in range(168)]
EVENINGS = [f"all during {day}T18..{day}T23" for day in DAYS]

# Each has a name, a query, and the start of the SHA-256 of its report. Those came from a release that
# went through every hash of every sketch.
CASES = [
    ("shows", " or ".join(SHOWS), "30f39317901e"),
    ("evenings", " or ".join(EVENINGS), "3659aa8eb140"),
    ("every show", " and ".join(SHOWS), "b101c727502e"),
    ("one show only", " except ".join(SHOWS), "27021578b1cd"),
    ("pairs", " or ".join(f"({a} and {b})" for a, b in zip(SHOWS[::2], SHOWS[1::2])), "faa1e91cfbac"),
    ("other shows", f"all except ({' or '.join(SHOWS[::2])})", "c5f03022f476"),
    ("shows and evenings", " or ".join(SHOWS[::2] + EVENINGS[::2]), "67ad4eb1ff24"),
]


def import_year():
    rng = random.Random(1)
    with open("year.csv", "w") as log:
        log.write("time,show,token\n")
        for hour in range(24 * len(DAYS)):
            start = f"{DAYS[hour // 24]}T{hour % 24:02}:30:00Z,{SHOWS[hour % len(SHOWS)]}"
            log.writelines(f"{start},{int(30_000 * rng.random())}\n" for _ in range(200))
    run("init")
    run("import", "year.csv")


def check_report(name, query, expected):
    report, seconds = timed_report(query)
    digest = hashlib.sha256(report.encode()).hexdigest()[:12]
    print(f"{name}: {seconds:.2f} s, {digest}, expected {expected}")
    return seconds < MAX_REPORT_SECONDS and digest == expected


def main():
    import_year()
    failed = [case[0] for case in CASES if not check_report(*case)]
    assert not failed, failed


main()
