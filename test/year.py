#!/usr/bin/env python3
"""Reports a year by days for 30,000 listeners, and compares it with sets that keep everyone."""
import csv
import random

from helpers import DAYS, MAX_REPORT_SECONDS, run, timed_report

CAPACITY = 4096
SHOWS = ["music", "news", "jazz", "polka", "talk", "sports"]


def import_year():
    """Returns each day's listeners. The audience drifts, so that every day has new ones."""
    rng = random.Random(1)
    heard = {day: set() for day in DAYS}
    with open("year.csv", "w") as log:
        log.write("time,show,token\n")
        for number, day in enumerate(DAYS):
            rows_per_hour = 300 if day.weekday() >= 5 else 150
            for hour in range(24):
                tokens = rng.choices(range(50 * number, 50 * number + 12_000), k=rows_per_hour)
                log.writelines(f"{day}T{hour:02}:30:00Z,{SHOWS[hour // 4]},{token}\n" for token in tokens)
                heard[day].update(tokens)
    run("init")
    run("import", "year.csv")
    return heard


def true_lines(heard):
    """Yields each line's period, measure and true count, and the size of its largest audience."""
    previous, earlier = set(), set()
    for day, current in heard.items():
        yield day, "listeners", len(current), len(current)
        yield day, "new", len(current - earlier), max(len(current), len(earlier))
        yield day, "returning", len(current & earlier), max(len(current), len(earlier))
        yield day, "lost", len(previous - current), max(len(current), len(previous))
        previous = current
        earlier |= current


def check_report(query, heard):
    report, seconds = timed_report(query)
    assert seconds < MAX_REPORT_SECONDS, seconds

    estimates = hits = 0
    for row, (day, measure, truth, largest) in zip(csv.DictReader(report.splitlines()), true_lines(heard), strict=True):
        assert (row["period"], row["measure"]) == (str(day), measure), row
        count, low, high = (int(row[column]) for column in ["count", "low", "high"])
        if query == "all":
            assert (row["quality"] == "exact") == (largest <= CAPACITY), row
        if row["quality"] == "exact":
            assert count == low == high == truth, (row, truth)
        else:
            assert low <= count <= high, row
            estimates += 1
            hits += low <= truth <= high
    print(f"{query}: {seconds:.2f} s, and {hits} of {estimates} ranges hold the true count")
    assert hits >= 0.92 * estimates


def main():
    heard = import_year()
    for query in ["all", " or ".join(SHOWS)]:
        check_report(query, heard)


main()
