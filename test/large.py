#!/usr/bin/env python3
"""Runs the built program, $PROGRAM, on a large app: 10,000 messages in 30 locales."""
import json
import os
import subprocess

KEYS = [f"screen{n // 20}.message{n}" for n in range(10_000)]
LANGUAGES = "ar cs da de el es fi fr he it ja ko nl pl pt".split()
SOURCE = "{name} shared {count, plural, one {# photo} other {# photos}} with you"


def save(path, value):
    with open(path, "w", encoding="utf-8") as file:
        json.dump(value, file)


def translations(tag, step):
    text = tag + ": {name}, {count, plural, one {# é} other {# és}}"
    return {key: {"source": SOURCE, "text": text} for key in KEYS[::step]}


os.makedirs("app/translations")
fallbacks = {tag: "en" for tag in LANGUAGES} | {f"{tag}-CH": tag for tag in LANGUAGES}
plurals = {tag: {"one": "n = 1"} for tag in LANGUAGES + ["en"]}
save("app/locales.json", {"source": "en", "fallbacks": fallbacks, "plurals": plurals})

# The first half of the messages are in groups of ten, which a regional locale never finishes.
groups = {key: f"group{n // 10}" for n, key in enumerate(KEYS[:5000])}
save("app/messages.json", {key: {"text": SOURCE, "group": groups.get(key)} for key in KEYS})
for tag in LANGUAGES:
    save(f"app/translations/{tag}.json", translations(tag, 1))
    save(f"app/translations/{tag}-CH.json", translations(f"{tag}-CH", 2))

subprocess.run([os.environ["PROGRAM"], "app", "out"], check=True, stdout=subprocess.DEVNULL)

for tag in [*fallbacks, "en", "en-XA"]:
    with open(f"out/{tag}.json", encoding="utf-8") as file:
        messages = json.load(file)["messages"]
    assert list(messages) == KEYS, tag
    if tag.endswith("-CH"):
        for n, key in enumerate(KEYS):
            expected = tag if n >= 5000 and n % 2 == 0 else tag[:2]
            assert messages[key]["locale"] == expected, (tag, key)
            assert messages[key]["text"].startswith(expected + ":"), (tag, key)

# Once every message is marked as not to be translated, all of those translations are ignored.
save("app/messages.json", {key: {"text": SOURCE, "translate": False} for key in KEYS})
subprocess.run([os.environ["PROGRAM"], "app", "out"], check=True, stdout=subprocess.DEVNULL)

for tag in [*fallbacks, "en", "en-XA"]:
    with open(f"out/{tag}.json", encoding="utf-8") as file:
        messages = json.load(file)["messages"]
    assert messages == {key: {"text": SOURCE, "locale": "en"} for key in KEYS}, tag
