#!/usr/bin/env python3
"""Runs the built program on drawn listings, each time with the last guide as the previous one.

Its parts, fillers, their lines in the notice and its standard output have to be those of a plain
model, which goes through the time second by second. An argument sets the number of runs.
"""
import random
import sys
from collections import namedtuple
from datetime import datetime, timedelta, timezone
from itertools import groupby

from harness import playoff_tag, programme, read_tv, reconcile, write_league, write_results, write_tv

RUNS = int(sys.argv[1]) if len(sys.argv) > 1 else 60
CHANNELS = ["two", "one", "city"]
OPENING = datetime(2027, 5, 19, 23, tzinfo=timezone.utc)
rng = random.Random(1)

# Times are in seconds from OPENING, and the zone is in minutes.
Listing = namedtuple("Listing", "channel start stop title zone")


def local(seconds, zone):
    return (OPENING + timedelta(seconds=seconds)).astimezone(timezone(timedelta(minutes=zone)))


def draw_listings(titles, density):
    """Most times are on a grid of five minutes, so that many are equal or a second apart."""
    listings = []
    for channel in CHANNELS:
        times = sorted({300 * rng.randrange(20) + rng.choice([0, 0, 0, 0, 1]) for _ in range(10)})
        for start, stop in zip(times, times[1:]):
            if rng.random() < density:
                listings.append(Listing(channel, start, stop, rng.choice(titles), rng.choice([0, -210, 120])))
    return rng.sample(listings, len(listings))


def draw_fills():
    return {
        channel: {"title": rng.choice(["Extra", "Film (cut short)"]), "min_minutes": rng.choice([1, 5, 10, 15, 1440])}
        for channel in CHANNELS
        if rng.random() < 0.8
    }


def write_inputs(regular, games, fills):
    def element(listing, more=""):
        start, stop = [local(at, listing.zone) for at in (listing.start, listing.stop)]
        return programme(listing.channel, start, stop, listing.title, more)

    write_tv("regular.xml", map(element, regular))
    write_tv("games.xml", [element(game, playoff_tag("east", at)) for at, game in enumerate(games, 1)])
    channels = [{"id": id, "fill": fills[id]} if id in fills else {"id": id} for id in CHANNELS]
    write_league([{"id": "east", "best_of": 99}], {"a": channels})
    write_results({})


def stretches_on(channel, regular, games):
    taken = {at for game in games if game.channel == channel for at in range(game.start, game.stop)}
    for program in sorted(regular):
        seconds = range(program.start, program.stop)
        if program.channel == channel and not taken.isdisjoint(seconds):
            free = [list(group) for is_taken, group in groupby(seconds, lambda at: at in taken) if not is_taken]
            yield from [(program, group[0], group[-1] + 1) for group in free]


def model(channel, regular, games, fill):
    """Returns the channel's parts and fillers, and its lines on standard output."""
    stretches = list(stretches_on(channel, regular, games))
    minutes = (sum(stop - start for _, start, stop in stretches) + 59) // 60
    if not stretches:
        return [], []
    if not fill:
        return [], [f"{channel}: {minutes} min of dead air"]

    cut, joined, fillers = [], [], []
    for program, start, stop in stretches:
        if stop - start < 60 * fill["min_minutes"]:
            is_touching = fillers and fillers[-1].stop == start
            filler = fillers.pop() if is_touching else program._replace(start=start, title=fill["title"])
            fillers.append(filler._replace(stop=stop))
        elif start == program.start:
            cut.append(program._replace(stop=stop, title=f"{program.title} (cut short)"))
        else:
            joined.append(program._replace(start=start, stop=stop, title=f"{program.title} (joined in progress)"))
    counts = f"cut short {len(cut)}, joined {len(joined)}, filler {len(fillers)}"
    return cut + joined + fillers, [f"{channel}: {counts}; {minutes} min covered"]


def read_guide(path):
    for channel, start, stop, title in read_tv(path):
        assert start.utcoffset() == stop.utcoffset()
        times = [int((at - OPENING).total_seconds()) for at in (start, stop)]
        zone = start.utcoffset() // timedelta(minutes=1)
        yield Listing(channel, *times, title, zone)


def lines_for(channel, earlier, patches):
    lines = []
    for verb, listings, others in [("Removed", earlier, patches), ("Added", patches, earlier)]:
        for patch in listings:
            if patch.channel == channel and all(other._replace(zone=patch.zone) != patch for other in others):
                when = f"{local(patch.start, patch.zone):%a %Y-%m-%d %H:%M} to {local(patch.stop, patch.zone):%H:%M %z}"
                lines.append((patch.start, f"  {when}  {verb:9}  {patch.title}"))
    return [line for _, line in sorted(lines, key=lambda line: line[0])]


regular, games, fills, earlier, previous = [], [], {}, [], None
for number in range(RUNS):
    # Each input often stays as it was, so that some parts and fillers do too.
    regular = rng.choice([regular, draw_listings(["Film", "Film (cut short)", "Extra"], 0.9)])
    games = rng.choice([games, games[1:], draw_listings(["Game"], 0.5)])
    fills = rng.choice([fills, draw_fills()])
    write_inputs(regular, games, fills)
    out = f"out-{number % 2}"
    run = reconcile(out, previous)
    assert run.returncode == 0 and not run.stderr, f"run {number}: {run.stderr}"

    wanted = [model(channel, regular, games, fills.get(channel)) for channel in CHANNELS]
    assert run.stdout.splitlines()[1:] == [line for _, lines in wanted for line in lines], f"run {number}"

    patches = [patch for own, _ in wanted for patch in own]
    whole = [
        one
        for one in regular
        if not any(game.channel == one.channel and game.start < one.stop and one.start < game.stop for game in games)
    ]
    assert list(read_guide(f"{out}/guide.xml")) == sorted(games + whole + patches), f"run {number}"

    with open(f"{out}/notice-a.txt") as file:
        sections = [section.splitlines() for section in file.read().split("\n\n")[1:]]
    for channel, section in zip(CHANNELS, sections, strict=True):
        told = [line for line in section if ("  Added  " in line or "  Removed  " in line) and "[east" not in line]
        assert told == lines_for(channel, earlier, patches), f"run {number}"
    earlier, previous = patches, f"{out}/guide.xml"
