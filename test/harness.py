"""What the scripts here share: writing the inputs, running the built program and reading XMLTV.

It knows none of the program's rules, so that each script's model stands alone.
"""
import json
import os
import subprocess
import xml.etree.ElementTree as ET
from collections import namedtuple
from datetime import datetime
from pathlib import Path

INPUTS = "--regular regular.xml --games games.xml --league league.json --results results.csv".split()
WITH_ZONE, WITHOUT_ZONE = "%Y%m%d%H%M%S %z", "%Y%m%d%H%M"

Programme = namedtuple("Programme", "channel start stop title")


def programme(channel, start, stop, title, more=""):
    """The times are datetimes. One with no zone is written to the minute, as XMLTV allows."""
    start, stop = [at.strftime(WITH_ZONE if at.tzinfo else WITHOUT_ZONE) for at in (start, stop)]
    return f'<programme start="{start}" stop="{stop}" channel="{channel}"><title>{title}</title>{more}</programme>'


def playoff_tag(series, number, role="game"):
    return f'<episode-num system="playoff-{role}">{series}/{number}</episode-num>'


def write_tv(path, elements):
    Path(path).write_text(f"<tv>{''.join(elements)}</tv>")


def write_league(series, channels_by_broadcaster):
    """Each series and channel has the league file's fields, except that the teams are always A and B."""
    league = {
        "series": [{**entry, "teams": ["A", "B"]} for entry in series],
        "broadcasters": [
            {"id": id, "name": id.upper(), "channels": channels} for id, channels in channels_by_broadcaster.items()
        ],
    }
    Path("league.json").write_text(json.dumps(league))


def write_results(winners_by_series):
    """A series' winners are in order, as in "ABA"."""
    rows = [f"{id},{at},{team}\n" for id, winners in winners_by_series.items() for at, team in enumerate(winners, 1)]
    Path("results.csv").write_text("series,game,winner\n" + "".join(rows))


def reconcile(out, previous=None, timeout=None):
    options = [*INPUTS, *(["--previous", previous] if previous else []), "--out", out]
    return subprocess.run([os.environ["PROGRAM"], *options], capture_output=True, text=True, timeout=timeout)


def read_tv(path):
    for element in ET.parse(path).findall("programme"):
        stamps = element.get("start"), element.get("stop")
        start, stop = [datetime.strptime(text, WITH_ZONE if " " in text else WITHOUT_ZONE) for text in stamps]
        yield Programme(element.get("channel"), start, stop, element.findtext("title"))
