#!/usr/bin/env python3
"""Runs the built program, $PROGRAM, on messages with far too many readings to try one by one."""
import json
import os
import subprocess

COUNT = 2000
LAST = f"{{v{COUNT - 1}}}"
SOURCES = {
    "selects": "".join(f"{{g{n}, select, a {{{{v{n}}}}} other {{x}}}}" for n in range(COUNT)),
    "labels": "{g, select, " + "".join(f"a{n} {{{LAST}}} " for n in range(COUNT)) + "other {x}}",
}
# Each of these has the last value under `other`, and not where the source has it.
MOVED = {
    key: text.replace(f"{{{LAST}}} other {{x}}", f"{{x}} other {{{LAST}}}")
    for key, text in SOURCES.items()
}


def save(path, value):
    with open(path, "w", encoding="utf-8") as file:
        json.dump(value, file)


os.makedirs("app/translations")
plurals = {"en": {}, "fr": {}, "de": {}}
save("app/locales.json", {"source": "en", "fallbacks": {"fr": "en", "de": "en"}, "plurals": plurals})
save("app/messages.json", SOURCES)
for tag, texts in [("fr", SOURCES), ("de", MOVED)]:
    entries = {key: {"source": SOURCES[key], "text": text} for key, text in texts.items()}
    save(f"app/translations/{tag}.json", entries)

run = subprocess.run([os.environ["PROGRAM"], "app", "out"], check=True, capture_output=True, text=True)
assert run.stdout.splitlines()[:2] == [
    "fr: 2 of 2 from its own translations",
    "de: 0 of 2 from its own translations, 2 broken",
], run.stdout

with open("out/worklist.txt", encoding="utf-8") as file:
    problems = [line for line in file if line.startswith("  problem: ")]
assert problems == [f"  problem: lacks the placeholder {LAST} in some branches\n"] * 2, problems
