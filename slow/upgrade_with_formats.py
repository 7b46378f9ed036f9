#!/usr/bin/env python3
"""A program that saved formats opens its memories, after the confirmations in README.md."""

import sys
from pathlib import Path

sys.path.insert(0, str(Path(__file__).resolve().parent.parent / "test"))

from callers import DOSE, MEMORY_SAME, SAVED_SAME, Caller, expect, with_formats
from callers.versions import IGNORING_CASE

for way, confirmations in [("bytes", [MEMORY_SAME, SAVED_SAME]), ("checked_json", [MEMORY_SAME])]:
    program = Caller(way, IGNORING_CASE)
    program.save([with_formats(DOSE), DOSE])
    program.upgrade(*confirmations)
    expect(program.open(), [with_formats(DOSE), DOSE])
