#!/usr/bin/env python3
"""Prints the statement of the longest stay that dates allow, with a very long log."""
import json
import os
import subprocess
from datetime import datetime, timedelta

SHOWERS = 2000
STRIKES = 100
first, last = datetime(1970, 1, 1), datetime(2199, 12, 31, 23, 59)


def text(time):
    return time.strftime("%Y-%m-%d %H:%M")


def shower(number):
    start = first + timedelta(days=40 * number, hours=6)
    return {"cause": "rain", "from": text(start), "to": text(start + timedelta(hours=18))}


def strike(number):
    start = first + timedelta(days=800 * number + 1)
    views = {"owner": {"counts": 100}, "charterer": {"still_applies": True}}
    cause = {"stoppage": {"name": "Strike", **views}}
    return {"cause": cause, "from": text(start), "to": text(start + timedelta(days=2))}


def statement_of(voyage, *options):
    with open("large.json", "w") as file:
        json.dump(voyage, file)

    command = [os.environ["PROGRAM"], "large.json", "--statement", *options]
    return subprocess.run(command, check=True, capture_output=True, timeout=120).stdout.decode()


voyage = {
    "terms": {"allowance_minutes": 0, "daily_rate": 100_000_000_000},
    "charterer": {"rain": {"still_applies": True}},
    "log": {
        "notice": text(first),
        "berthed": text(first),
        "loading_began": text(first),
        "loading_ended": text(last),
        "spells": [shower(number) for number in range(SHOWERS)],
    },
}
statement = statement_of(voyage)

# The owner counts every minute, and the charterer excuses 1,500 days of rain.
assert "USD 8,400,599,930,555,555.56" in statement
assert "USD 150,000,000,000,000.00" in statement
assert statement.count("+18h") == SHOWERS

# Each strike is two more days, and has a row with that price alone and in turn.
voyage["log"]["spells"] += [strike(number) for number in range(STRIKES)]
statement = statement_of(voyage)
assert "USD 170,000,000,000,000.00" in statement
assert statement.count("USD 200,000,000,000.00") == 2 * STRIKES

# The short statement lacks just the three clauses that the parties read alike.
short = statement_of(voyage, "--short")
assert short.count("USD 200,000,000,000.00") == 2 * STRIKES and "\n3 rows hidden\n" in short

# With the stay ended a year in, 10 showers and a strike are left in it, and the rest are listed.
early = {**voyage["log"], "loading_ended": text(first + timedelta(days=365))}
assert "OUTSIDE THE STAY" not in statement
assert statement_of({**voyage, "log": early}).count("outside the stay") == SHOWERS + STRIKES - 11


def minute_stopped(minute, counted_by):
    start = first + timedelta(minutes=minute)
    cause = {"stoppage": {"name": "Swing", counted_by: {"counts": 100}}}
    return {"cause": cause, "from": text(start), "to": text(start + timedelta(minutes=1))}


# The allowance runs out just as 230 years of rain begin, so one minute swings the whole bill. The
# rows that are worth something alone then add up to more cents than 64 bits can hold.
SWINGS = 20
rain = {"cause": "rain", "from": text(first + timedelta(minutes=2 * SWINGS)), "to": text(last)}
voyage["terms"]["allowance_minutes"] = SWINGS
voyage["charterer"] = {}
voyage["log"]["spells"] = [
    minute_stopped(2 * number + offset, counted_by)
    for number in range(SWINGS)
    for offset, counted_by in [(0, "owner"), (1, "charterer"), (1, "charterer")]
] + [rain]
short = statement_of(voyage, "--short")
assert short.count("USD 8,400,597,222,222,222.22") == 1 + 2 * SWINGS  # the owner's bill, and rows
assert short.count("USD -8,400,597,") == SWINGS and f"\n{4 + SWINGS} rows hidden\n" in short
