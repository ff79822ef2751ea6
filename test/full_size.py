#!/usr/bin/env python3
"""Runs the built program through a large playoff, and checks the rules on the files that it writes.

An argument sets the number of regular channels.
"""
import random
import re
import sys
from collections import Counter, defaultdict
from datetime import datetime, timedelta, timezone

from harness import playoff_tag, programme, read_tv, reconcile, write_league, write_results, write_tv

CHANNELS = int(sys.argv[1]) if len(sys.argv) > 1 else 60
DAYS, BROADCASTERS, FEEDS = 14, 3, 5
SERIES = [f"s{number}" for number in range(64)]
OPENING = datetime(2027, 5, 1, tzinfo=timezone.utc)
EASTERN = timezone(timedelta(hours=-4))
rng = random.Random(1)


def moment(minutes, zone=timezone.utc):
    return (OPENING + timedelta(minutes=minutes)).astimezone(zone)


def set_league(**settings):
    """Gives every channel these settings, and returns each one's permitted channels.

    A broadcaster's first two overflow to its others.
    """
    permitted, broadcasters = {}, {}
    for number in range(BROADCASTERS):
        own = [f"c{number * FEEDS + feed}" for feed in range(FEEDS)]
        channels = [{"id": id, "overflow": own[2:] if id in own[:2] else [], **settings} for id in own]
        permitted.update({channel["id"]: [channel["id"], *channel["overflow"]] for channel in channels})
        broadcasters[f"b{number}"] = channels
    write_league([{"id": id, "best_of": 7} for id in SERIES], broadcasters)
    return permitted


def write_listings():
    regular = [
        programme(f"c{channel}", moment(at), moment(at + 30), f"Show {channel}-{at}", "<desc>Something to watch.</desc>")
        for channel in range(CHANNELS)
        for at in range(0, DAYS * 1440, 30)
    ]
    write_tv("regular.xml", regular)

    games = []
    for series in SERIES:
        for number in range(1, 8):
            channel = f"c{rng.randrange(BROADCASTERS) * FEEDS + rng.randrange(3)}"
            at = (2 * number - rng.randint(1, 2)) * 1440 + rng.randrange(16 * 60, 21 * 60, 10)
            for role, start, stop in [("pregame", at - 30, at), ("game", at, at + 150)]:
                times = moment(start, EASTERN), moment(stop, EASTERN)
                games.append(programme(channel, *times, f"{series} {number} {role}", playoff_tag(series, number, role)))
    write_tv("games.xml", games)


def read(path):
    """Maps each title, which is unique, to its channel, start and stop."""
    programmes = list(read_tv(path))
    listings = {title: (channel, start, stop) for channel, start, stop, title in programmes}
    assert len(listings) == len(programmes), f"{path} repeats a program"
    return listings


def outcomes(winners, game):
    """Plays out the series in every way, and returns whether the game is played in each."""
    if len(winners) >= game:
        return {True}
    if max(winners.count("A"), winners.count("B")) == 4:
        return {False}
    return outcomes(winners + "A", game) | outcomes(winners + "B", game)


def check(guide, run, results):
    by_channel = defaultdict(list)
    for channel, start, stop in guide.values():
        by_channel[channel].append((start, stop))
    for channel, slots in by_channel.items():
        slots.sort()
        assert all(a[1] <= b[0] for a, b in zip(slots, slots[1:])), f"an overlap on {channel}"

    airings, lacks_game = defaultdict(list), False
    for title, (channel, start, stop) in games.items():
        series, number, role = title.split()
        played = outcomes(results[series], int(number))
        mark = " (if necessary)" if len(played) == 2 else ""
        airing = guide.get(title + mark)
        name = f"{series} game {number}" + (" pregame" if role == "pregame" else "")
        is_required = played == {True} and role == "game"
        heading = "Possible game not placed" if role == "game" else "Pregame show not placed"
        alert = f"{'REQUIRED GAME NOT PLACED' if is_required else heading}: {name},"
        assert (alert in run.stderr) == (True in played and not airing), title
        lacks_game |= is_required and not airing
        if airing:
            assert True in played and airing[0] in permitted[channel] and airing[1:] == (start, stop), title
            assert guide[f"{series} {number} game{mark}"][0] == airing[0], title
            airings[airing[0]].append((start, stop))
    assert run.returncode == int(lacks_game) and "warning" not in run.stderr, run.stderr

    kept = {
        title: (channel, start, stop)
        for title, (channel, start, stop) in regular.items()
        if not any(begin < stop and start < end for begin, end in airings[channel])
    }
    assert kept.items() <= guide.items()
    assert len(guide) == len(kept) + sum(map(len, airings.values()))


def check_notices(folder, run, earlier, guide):
    """A notice has just its own channels' alerts, and what differs on each from the earlier guide."""
    def bare(channel, title):
        return channel, title.removesuffix(" (if necessary)")

    differences = {bare(airing[0], title) for title, airing in earlier.items() ^ guide.items()}
    for number in range(BROADCASTERS):
        own = {f"c{number * FEEDS + feed}" for feed in range(FEEDS)}
        with open(f"{folder}/notice-b{number}.txt") as file:
            lines = file.read().splitlines()[2:]

        alerts, told = [], []
        for line in filter(None, lines):
            if line in own:
                channel = line
            elif not line.startswith("  "):
                alerts.append(line)
            elif line != "  No changes.":
                told.append((channel, re.search(r"  (Show [\d-]+|s\d+ \d (pre)?game)", line)[1]))
        assert alerts == [line for line in run.stderr.splitlines() if re.search(r", on (\w+),", line)[1] in own]
        assert sorted(told) == sorted(change for change in differences if change[0] in own), number


def minutes_on_air(path):
    """Counts the programs on each of the league's channels, at every tenth minute."""
    counts = Counter()
    for channel, *times, _ in read_tv(path):
        if channel in permitted:
            start, stop = [(at - OPENING) // timedelta(minutes=1) for at in times]
            counts.update((channel, at) for at in range(start, stop, 10))
    return counts


def check_with_fill(previous, run, unfilled):
    """With fill on every channel, one program airs wherever there was a regular one or a game."""
    set_league(fill={"title": "Extra", "min_minutes": 15})
    filled = reconcile("filled", previous)
    assert (filled.returncode, filled.stderr) == (run.returncode, run.stderr), filled.stderr
    assert minutes_on_air("filled/guide.xml") == minutes_on_air("regular.xml") | minutes_on_air(unfilled)


permitted = set_league()
write_listings()
regular, games = read("regular.xml"), read("games.xml")
results, previous = {id: "" for id in SERIES}, None
for games_played in (0, 4, 7):
    for series in results:
        while len(results[series]) < games_played and True in outcomes(results[series], len(results[series]) + 1):
            results[series] += rng.choice("AB")
    write_results(results)

    out = f"after-{games_played}"
    run = reconcile(out, previous)
    assert run.returncode in (0, 1), run.stderr
    guide = read(f"{out}/guide.xml")
    check(guide, run, results)
    if previous:
        check_notices(out, run, earlier, guide)
    previous, earlier = f"{out}/guide.xml", guide
check_with_fill(previous, run, f"{out}/guide.xml")
