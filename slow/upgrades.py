#!/usr/bin/env python3
"""Upgrading costs no memory, whichever version saved it, and in whichever way."""

import random
import sys
from pathlib import Path

sys.path.insert(0, str(Path(__file__).resolve().parent.parent / "test"))

from callers import HERE, PACKAGE, Caller, expect, run, with_formats

rng = random.Random(1)


def random_sentence():
    kinds, texts = ["word", "number", "name", "tag"], ["", "Tür", "1,000", '<a b="\\">', "😀"]
    return [{"kind": rng.choice(kinds), "text": rng.choice(texts)} for _ in range(rng.randrange(4))]


def random_memory(size):
    entries = []
    while len(entries) < size:
        entry = {
            "pair": {"source": random_sentence(), "target": random_sentence()},
            "context": {side: random_sentence() for side in ["before", "after"] if rng.randrange(2)},
        }
        if entry not in entries:
            entries.append(entry)
    return entries


# The versions whose saved types differ. When a ticket changes saved/, add one that it ends with.
commits = ["34728cc", "da26b71", "c6e78ee", "979f19b", "69c30d2", "94ef590", "edd3703"]
ways = sorted({path.name.removesuffix(".stet.txt") for path in HERE.glob("*.stet.txt")} - {"main"})

for commit in sys.argv[1:] or commits:
    source = run(PACKAGE, "git", "show", f"{commit}:transmem.stet")
    has_formats = "set_formats" in source
    for way in ways:
        if way == "store" and has_formats and "InStore" not in source:
            continue  # No program with a store could be built with this version.

        print(f"{way}, from {commit}", flush=True)
        plain = [random_memory(size) for size in [0, 1, 30]]
        formatted = [with_formats(entries) for entries in plain]
        earlier = plain + formatted if has_formats else plain

        program = Caller(way, commit)
        program.save(earlier)
        program.upgrade_as_asked()
        expect(program.open(), earlier)

        program.save(formatted + plain)
        expect(program.open(), formatted + plain)
