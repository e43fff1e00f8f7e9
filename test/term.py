#!/usr/bin/env python3
"""Imports a busy term, deletes its logs, and compares the counts with sets that keep everyone."""
import datetime
import hashlib
import math
import os
import random
import re

from helpers import files_in, run

CAPACITY = 4096
HASH_SPACE = 2**62
NO, UNKNOWN, YES = range(3)
STRANGER = None
START = datetime.datetime(2026, 9, 7)
TERM_HOURS = 15 * 168
ROWS_PER_HOUR = 400
SCHEDULE = {7: "news", 8: "news", 18: "news", 20: "jazz", 21: "jazz", 3: "polka"}
AUDIENCES = {
    "music": range(0, 100_000),
    "news": range(0, 30_000),
    "jazz": range(20_000, 40_000),
    "polka": range(39_950, 40_500),
}


def hour_name(hour):
    return f"{START + datetime.timedelta(hours=hour):%Y-%m-%dT%H}"


def write_log(path, hours):
    with open(path, "w") as log:
        log.write("time,show,token\n")
        for hour, show, tokens in hours:
            time = f"{hour_name(hour)}:30:00Z"
            log.writelines(f"{time},{show},{token}\n" for token in tokens)


def hash_of(token):
    return int.from_bytes(hashlib.sha256(str(token).encode()).digest()[:8], "big") >> 2


class Query:
    """A query's true hashes, the sketches that it names, and what those say of a hash."""

    def __init__(self, truth, sketches, says):
        self.truth, self.sketches, self.says = truth, sketches, says

    def joined(self, other, truth, verdict):
        return Query(truth, self.sketches + other.sketches, lambda h: verdict(self.says(h), other.says(h)))

    def __or__(self, other):
        return self.joined(other, self.truth | other.truth, max)

    def __and__(self, other):
        return self.joined(other, self.truth & other.truth, min)

    def __sub__(self, other):
        return self.joined(other, self.truth - other.truth, lambda a, b: min(a, YES - b))

    def floor_and_ceiling(self):
        verdicts = [self.says(h) for h in set().union(*(kept for kept, _ in self.sketches))]
        ceiling = len(verdicts) - verdicts.count(NO) if self.says(STRANGER) == NO else math.inf
        return verdicts.count(YES), ceiling


def audience(tokens, is_station=False):
    hashes = sorted(map(hash_of, tokens))
    kept = set(hashes[:CAPACITY])
    cutoff = hashes[CAPACITY] if len(hashes) > CAPACITY else HASH_SPACE

    def says(h):
        if is_station or h in kept:
            return YES
        return NO if cutoff == HASH_SPACE or (h is not STRANGER and h < cutoff) else UNKNOWN

    return Query(set(hashes), [(kept, cutoff)], says)


def check_count(output, query):
    truth = query.truth
    cutoff = min(cutoff for _, cutoff in query.sketches)
    if cutoff == HASH_SPACE:
        assert output == f"{len(truth):,} listeners (exact)\n", output
        return
    found = re.match(r"about (\S+) \w+ \(estimate from (\S+) \w+, 95% range (\S+) to (\S+)\)", output)
    listeners, hashes, low, high = (int(number.replace(",", "")) for number in found.groups())
    floor, ceiling = query.floor_and_ceiling()
    assert hashes == sum(h < cutoff for h in truth), output
    assert listeners == min(max(round(hashes * HASH_SPACE / cutoff), floor), ceiling), output
    assert floor <= low <= listeners <= high <= ceiling, (output, floor, ceiling)
    assert floor <= len(truth) <= ceiling, (len(truth), floor, ceiling)
    assert ("unreliable" in output) == (hashes < 100), output
    # One range in twenty misses the truth, but none should miss it by its whole width.
    assert abs(listeners - len(truth)) <= high - low, (output, len(truth))


def check_ranking(heard, bounds):
    lines = []
    for name in sorted(show for show in heard if heard[show]) + ["all"]:
        output = run("count", name, *bounds, store="merged")
        number, ends = re.match(r"(?:about )?(\S+) .*?(?:(95% range .*)|exact)\)", output).groups()
        lines.append([name, number] + ([f"(estimate, {ends})"] if ends else []))
    shows = sorted(lines[:-1], key=lambda line: -int(line[1].replace(",", "")))
    output = run("ranking", *bounds, store="merged")
    print(output, end="")
    assert [line.split(maxsplit=2) for line in output.splitlines()[1:]] == shows + lines[-1:], output


def check_period(term, first, last):
    heard = {show: set() for show in AUDIENCES}
    for _, show, tokens in term[first : last + 1]:
        heard[show].update(tokens)
    jazz, news, polka = (audience(heard[show]) for show in ["jazz", "news", "polka"])
    everyone = audience(set().union(*heard.values()), is_station=True)
    bounds = ["--from", hour_name(first), "--through", hour_name(last)]
    for text, query in [
        ("all", everyone),
        ("polka", polka),
        ("jazz or news", jazz | news),
        ("jazz and news", jazz & news),
        ("jazz and polka", jazz & polka),
        ("polka and all", polka & everyone),
        ("polka except jazz", polka - jazz),
        ("all except (jazz or news)", everyone - (jazz | news)),
        ("(jazz or polka) and (all except news)", (jazz | polka) & (everyone - news)),
        ("news except (jazz except polka)", news - (jazz - polka)),
    ]:
        output = run("count", text, *bounds, store="merged")
        print(f"{text}, truly {len(query.truth):,}: {output}", end="")
        check_count(output, query)
    check_ranking(heard, bounds)


def main():
    rng = random.Random(1)
    term = []
    for hour in range(TERM_HOURS):
        show = SCHEDULE.get(hour % 24, "music")
        term.append((hour, show, rng.choices(AUDIENCES[show], k=ROWS_PER_HOUR)))

    # Every hour is split between the two logs.
    logs = ["even.csv", "odd.csv"]
    for half, path in enumerate(logs):
        write_log(path, [(hour, show, tokens[half::2]) for hour, show, tokens in term])

    run("init", store="direct")
    run("import", *logs, store="direct")
    run("init", store="merged")
    for path in ["odd.csv", "even.csv", "odd.csv"]:
        run("import", path, store="merged")
    assert files_in("merged") == files_in("direct")

    for path in logs:
        os.remove(path)
    run("verify", store="merged")
    for first, last in [(0, TERM_HOURS - 1), (45, 1700), (168, 335)]:
        check_period(term, first, last)


main()
