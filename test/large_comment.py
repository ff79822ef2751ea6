#!/usr/bin/env python3
"""Runs the built program with listings commented out of each XMLTV input in turn.

That has to take less time than a run that has them as regular listings, whether they're in
one comment or each in its own. An argument sets the number of listings.
"""
import sys
import time
from datetime import datetime, timedelta
from pathlib import Path

from harness import playoff_tag, programme, reconcile, write_league, write_results, write_tv

LISTINGS = int(sys.argv[1]) if len(sys.argv) > 1 else 100_000
PER_CHANNEL = 14 * 48


def listing(channel, half_hour, more=""):
    start = datetime(2027, 5, 1) + timedelta(minutes=30 * half_hour)
    return programme(channel, start, start + timedelta(minutes=30), "Show", more)


def run(regular="", games="", previous=""):
    """Adds this text to each input. Returns the seconds that the run took, and the files that it wrote."""
    write_tv("regular.xml", [regular, listing("one", 0)])
    write_tv("games.xml", [games, listing("one", 1, playoff_tag("east", 1))])
    write_tv("previous.xml", [previous])
    start = time.monotonic()
    result = reconcile("out", "previous.xml")
    assert result.returncode == 0, result.stderr
    return time.monotonic() - start, {path.name: path.read_bytes() for path in Path("out").iterdir()}


write_league([{"id": "east", "best_of": 1}], {"a": [{"id": "one"}]})
write_results({})
description = f"<desc>{'Something to watch. ' * 17}</desc>"
listings = [listing(f"c{at // PER_CHANNEL}", at % PER_CHANNEL, description) for at in range(LISTINGS)]

limit, _ = run(regular="\n".join(listings))
_, wanted = run()
for name in ("regular", "games", "previous"):
    for separator in ("\n", "-->\n<!--"):
        seconds, files = run(**{name: f"<!--{separator.join(listings)}-->"})
        assert files == wanted, name
        assert seconds < limit, f"{name}: {seconds:.1f} s with the listings commented out, and {limit:.1f} s with them in"
