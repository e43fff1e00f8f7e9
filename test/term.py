#!/usr/bin/env python3
"""Imports a busy term, deletes its logs, and compares the counts with sets that keep everyone."""
import datetime
import hashlib
import os
import pathlib
import random
import re
import subprocess

CAPACITY = 4096
HASH_SPACE = 2**62
START = datetime.datetime(2026, 9, 7)
TERM_HOURS = 15 * 168
ROWS_PER_HOUR = 400
SCHEDULE = {7: "news", 8: "news", 18: "news", 20: "jazz", 21: "jazz", 3: "polka"}
AUDIENCES = {
    "music": range(0, 100_000),
    "news": range(0, 30_000),
    "jazz": range(20_000, 40_000),
    "polka": range(39_950, 40_500),
}


def run(store, *arguments):
    command = [os.environ["PROGRAM"], "--store", store, *arguments]
    return subprocess.run(command, check=True, stdout=subprocess.PIPE, text=True).stdout


def hour_name(hour):
    return f"{START + datetime.timedelta(hours=hour):%Y-%m-%dT%H}"


def write_log(path, hours):
    with open(path, "w") as log:
        log.write("time,show,token\n")
        for hour, show, tokens in hours:
            time = f"{hour_name(hour)}:30:00Z"
            log.writelines(f"{time},{show},{token}\n" for token in tokens)


def files_in(store):
    paths = pathlib.Path(store).rglob("*")
    return {path.name: path.read_bytes() for path in paths if path.is_file()}


def hash_of(token):
    return int.from_bytes(hashlib.sha256(str(token).encode()).digest()[:8], "big") >> 2


def cutoff_of(tokens):
    return sorted(map(hash_of, tokens))[CAPACITY] if len(tokens) > CAPACITY else HASH_SPACE


def check_count(output, truth, operands):
    cutoff = min(map(cutoff_of, operands))
    if cutoff == HASH_SPACE:
        assert output == f"{len(truth):,} listeners (exact)\n", output
        return
    found = re.match(r"about (\S+) \w+ \(estimate from (\S+) \w+, 95% range (\S+) to (\S+)\)", output)
    listeners, hashes, low, high = (int(number.replace(",", "")) for number in found.groups())
    assert hashes == sum(hash_of(token) < cutoff for token in truth), output
    assert listeners == round(hashes * HASH_SPACE / cutoff), output
    assert ("unreliable" in output) == (hashes < 100), output
    # One range in twenty misses the truth, but none should miss it by its whole width.
    assert abs(listeners - len(truth)) <= high - low, (output, len(truth))


def check_period(term, first, last):
    heard = {show: set() for show in AUDIENCES}
    for _, show, tokens in term[first : last + 1]:
        heard[show].update(tokens)
    jazz, news, polka = heard["jazz"], heard["news"], heard["polka"]
    everyone = set().union(*heard.values())
    for query, truth, operands in [
        ("all", everyone, [everyone]),
        ("polka", polka, [polka]),
        ("jazz or news", jazz | news, [jazz, news]),
        ("jazz and news", jazz & news, [jazz, news]),
        ("jazz and polka", jazz & polka, [jazz, polka]),
        ("all except (jazz or news)", everyone - jazz - news, [everyone, jazz, news]),
        ("(jazz or polka) and (all except news)", (jazz | polka) - news, [everyone, jazz, news, polka]),
        ("news except (jazz except polka)", news - (jazz - polka), [jazz, news, polka]),
    ]:
        output = run("merged", "count", query, "--from", hour_name(first), "--through", hour_name(last))
        print(f"{query}, truly {len(truth):,}: {output}", end="")
        check_count(output, truth, operands)


def main():
    rng = random.Random(1)
    term = []
    for hour in range(TERM_HOURS):
        show = SCHEDULE.get(hour % 24, "music")
        term.append((hour, show, rng.choices(AUDIENCES[show], k=ROWS_PER_HOUR)))

    # Every hour is split between the two logs.
    logs = ["even.csv", "odd.csv"]
    for half, path in enumerate(logs):
        write_log(path, [(hour, show, tokens[half::2]) for hour, show, tokens in term])

    run("direct", "init")
    run("direct", "import", *logs)
    run("merged", "init")
    for path in ["odd.csv", "even.csv", "odd.csv"]:
        run("merged", "import", path)
    assert files_in("merged") == files_in("direct")

    for path in logs:
        os.remove(path)
    run("merged", "verify")
    for first, last in [(0, TERM_HOURS - 1), (45, 1700), (168, 335)]:
        check_period(term, first, last)


main()
