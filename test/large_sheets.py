#!/usr/bin/env python3
"""Runs the built program, $PROGRAM, on a sheet of 10,000 rows that's imported in 8 parts at once."""
import csv
import io
import json
import os
import subprocess

KEYS = [f"screen{n // 20}.message{n}" for n in range(10_000)]
SOURCE = '{name} shared "{count, plural, one {# photo} other {# photos}}"\r\nwith you'
PARTS = 8


def save(path, value):
    with open(path, "w", encoding="utf-8") as file:
        json.dump(value, file)


def export(*options):
    command = [os.environ["PROGRAM"], "--export", "fr", *options, "app"]
    printed = subprocess.run(command, check=True, capture_output=True).stdout
    return list(csv.DictReader(io.StringIO(printed.decode("utf-8-sig"), newline="")))


def start_import(name, rows):
    with open(name, "w", encoding="utf-8-sig", newline="") as file:
        writer = csv.DictWriter(file, list(rows[0]))
        writer.writeheader()
        writer.writerows(rows)
    command = [os.environ["PROGRAM"], "--import", name, "app"]
    return subprocess.Popen(command, stdout=subprocess.PIPE, text=True)


def translation(key):
    return key + ': {name}, "{count, plural, one {# é} other {# és}}"\r\n'


os.makedirs("app")
plurals = {"en": {"one": "n = 1"}, "fr": {"one": "i = 0,1"}}
save("app/locales.json", {"source": "en", "fallbacks": {"fr": "en"}, "plurals": plurals})
save("app/messages.json", {key: {"text": SOURCE, "group": key.split(".")[0]} for key in KEYS})

rows = [row | {"translation": translation(row["key"])} for row in export()]
assert [(row["key"], row["source"]) for row in rows] == [(key, SOURCE) for key in KEYS]

runs = [start_import(f"part{n}.csv", rows[n::PARTS]) for n in range(PARTS)]
results = [(run.communicate()[0], run.returncode) for run in runs]
assert results == [(f"{len(KEYS) // PARTS} saved, 0 refused, 0 unchanged\n", 0)] * PARTS, results

assert os.listdir("app/translations") == ["fr.json"]
assert export() == []
assert [row["current"] for row in export("--all")] == [translation(key) for key in KEYS]

again = start_import("whole.csv", rows)
assert again.communicate()[0] == f"0 saved, 0 refused, {len(KEYS)} unchanged\n"
