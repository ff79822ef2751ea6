#!/usr/bin/env python3
"""Runs the built program with listings commented out of each XMLTV input in turn.

That has to take less time than a run that has them as regular listings, whether they're in
one comment or each in its own. An argument sets the number of listings.
"""
import json
import os
import subprocess
import sys
import time
from datetime import datetime, timedelta
from pathlib import Path

LISTINGS = int(sys.argv[1]) if len(sys.argv) > 1 else 100_000
PER_CHANNEL = 14 * 48
GAME = '<episode-num system="playoff-game">east/1</episode-num>'


def programme(channel, half_hour, more):
    start, stop = [f"{datetime(2027, 5, 1) + timedelta(minutes=30 * at):%Y%m%d%H%M}" for at in (half_hour, half_hour + 1)]
    return f'<programme start="{start}" stop="{stop}" channel="{channel}"><title>Show</title>{more}</programme>'


def run(**additions):
    """Returns the seconds that it took, and the files that it wrote."""
    for name, own in {"regular": programme("one", 0, ""), "games": programme("one", 1, GAME), "previous": ""}.items():
        Path(f"{name}.xml").write_text(f"<tv>{additions.get(name, '')}{own}</tv>")
    options = "--regular regular.xml --games games.xml --previous previous.xml --league league.json --results results.csv"
    start = time.monotonic()
    subprocess.run([os.environ["PROGRAM"], *options.split(), "--out", "out"], check=True, stdout=subprocess.DEVNULL)
    return time.monotonic() - start, {path.name: path.read_bytes() for path in Path("out").iterdir()}


league = {
    "series": [{"id": "east", "best_of": 1, "teams": ["A", "B"]}],
    "broadcasters": [{"id": "a", "name": "A", "channels": [{"id": "one"}]}],
}
Path("league.json").write_text(json.dumps(league))
Path("results.csv").write_text("series,game,winner\n")
description = f"<desc>{'Something to watch. ' * 17}</desc>"
listings = [programme(f"c{at // PER_CHANNEL}", at % PER_CHANNEL, description) for at in range(LISTINGS)]

limit, _ = run(regular="\n".join(listings))
_, wanted = run()
for name in ("regular", "games", "previous"):
    for separator in ("\n", "-->\n<!--"):
        seconds, files = run(**{name: f"<!--{separator.join(listings)}-->"})
        assert files == wanted, name
        assert seconds < limit, f"{name}: {seconds:.1f} s with the listings commented out, and {limit:.1f} s with them in"
