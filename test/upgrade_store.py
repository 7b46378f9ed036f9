#!/usr/bin/env python3
"""A server from before there were formats opens its store, and keeps new memories there."""

from callers import BUTTON, DOSE, MEMORY_SAME, Caller, expect, with_formats
from callers.versions import BEFORE_FORMATS

server = Caller("store", BEFORE_FORMATS)
server.save([BUTTON])
server.upgrade(MEMORY_SAME)
expect(server.open(), [BUTTON])

server.save([BUTTON, with_formats(DOSE), DOSE])
expect(server.open(), [BUTTON, with_formats(DOSE), DOSE])
expect(server.answers(), [[], ["90 5 Tage 500mg nehmen"], ["90 5 Tage 1,000mg nehmen"]])
