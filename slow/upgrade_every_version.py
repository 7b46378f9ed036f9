#!/usr/bin/env python3
"""Upgrading costs no memory, whichever version saved it, and in whichever way.

To try only some versions, give their names from test/callers/versions.py.
"""

import random
import sys
from pathlib import Path

sys.path.insert(0, str(Path(__file__).resolve().parent.parent / "test"))

from callers import MEMORY_SAME, SAVED_SAME, WAYS, Caller, expect, with_formats
from callers.versions import VERSIONS

rng = random.Random(1)


def random_sentence():
    kinds, texts = ["word", "number", "name", "tag"], ["", "Tür", "1,000", '<a b="\\">', "😀"]
    return [{"kind": rng.choice(kinds), "text": rng.choice(texts)} for _ in range(rng.randrange(4))]


def random_memory(size):
    entries = []
    while len(entries) < size:
        entry = {
            "pair": {"source": random_sentence(), "target": random_sentence()},
            "context": {side: random_sentence() for side in ["before", "after"] if rng.randrange(2)},
        }
        if entry not in entries:
            entries.append(entry)
    return entries


def check_upgrade(way, version):
    plain = [random_memory(size) for size in [0, 1, 30]]
    formatted = [with_formats(entries) for entries in plain]
    earlier = plain + formatted if version.has_formats else plain

    program = Caller(way, version)
    program.save(earlier)
    confirmed = program.upgrade_as_asked()
    assert confirmed <= {MEMORY_SAME, SAVED_SAME}, f"README.md doesn't give all of {confirmed}"
    expect(program.open(), earlier)

    program.save(formatted + plain)
    expect(program.open(), formatted + plain)
    return confirmed


by_name = {version.name: version for version in VERSIONS}
for version in [by_name[name] for name in sys.argv[1:]] or VERSIONS:
    for way in WAYS:
        print(f"{way}, from {version.name}: ", end="", flush=True)
        if way == "store" and not version.works_in_store:
            print("skipped, since no program with a store could be built with that version")
        else:
            confirmed = check_upgrade(way, version)
            print("passed, confirming", " and ".join(sorted(confirmed)) or "nothing")
