#!/usr/bin/env python3
"""A program from before there were formats opens its checked JSON, after one confirmation."""

from callers import BUTTON, MEMORY_SAME, Caller, expect
from callers.versions import BEFORE_FORMATS

for way in ["checked_json", "json_record"]:
    program = Caller(way, BEFORE_FORMATS)
    program.save([BUTTON])
    program.upgrade(MEMORY_SAME)
    expect(program.open(), [BUTTON])
