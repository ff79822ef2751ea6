#!/usr/bin/env python3
"""Runs the built program on days of 24 games for 8 channels, most of them overbooked.

Each has to get the plan that a plain model finds, within 10 seconds and with no warning, first with
no pins and then with some. An argument sets the number of days.
"""
import random
import sys
from collections import namedtuple
from datetime import datetime, timedelta
from functools import cache

from harness import playoff_tag, programme, read_tv, reconcile, write_league, write_results, write_tv

DAYS = int(sys.argv[1]) if len(sys.argv) > 1 else 12
CHANNELS = [f"c{number}" for number in range(8)]

# Times are in minutes. The pregame show runs from `opening` to `start`, unless those are equal.
Game = namedtuple("Game", "series is_possible opening start stop channels is_pinned", defaults=[False])


def draw_day(rng):
    overflow = {
        channel: rng.sample([other for other in CHANNELS if other != channel], rng.randint(1, 7))
        for channel in CHANNELS
    }
    games, hours = [], rng.randint(4, 8)
    for number in range(24):
        channel, start = rng.choice(CHANNELS), 720 + rng.randrange(0, hours * 60, 30)
        opening, stop = start - rng.choice([0, 30, 60]), start + rng.choice([120, 150, 180])
        games.append(Game(f"s{number}", rng.random() < 0.3, opening, start, stop, [channel, *overflow[channel]]))
    return games, overflow


def slots_by_role(game):
    show = [("pregame", game.opening, game.start)] if game.opening < game.start else []
    return [("game", game.start, game.stop), *show]


def write_inputs(games, overflow):
    listings, series = [], []
    for game in games:
        number = 3 if game.is_possible else 1
        series.append({"id": game.series, "best_of": 3})
        if game.is_pinned:
            series[-1]["pinned"] = [number]
        for role, *slot in slots_by_role(game):
            start, stop = [datetime(2027, 5, 19) + timedelta(minutes=at) for at in slot]
            tag = playoff_tag(game.series, number, role)
            listings.append(programme(game.channels[0], start, stop, f"{game.series} {role}", tag))

    write_tv("regular.xml", [f'<channel id="{id}"/>' for id in CHANNELS])
    write_tv("games.xml", listings)
    write_league(series, {"a": [{"id": id, "overflow": targets} for id, targets in overflow.items()]})
    write_results({})


def have_room(needs):
    """Whether each (start, stop, channels) can have one of its channels to itself."""
    needs = sorted(needs)

    @cache
    def from_here(at, in_use):
        if at == len(needs):
            return True
        start, stop, channels = needs[at]
        busy = {channel: until for channel, until in in_use if until > start}
        free = [channel for channel in channels if channel not in busy]
        return any(from_here(at + 1, frozenset({**busy, channel: stop}.items())) for channel in free)

    return from_here(0, frozenset())


def best_plan(games):
    """Maps the title of each game and show that should air to its channel, by README.md's priorities."""
    needs = {}

    def grant(game, start, channels):
        need = (start, game.stop, channels)
        if is_granted := have_room({**needs, game.series: need}.values()):
            needs[game.series] = need
        return is_granted

    games = [game._replace(channels=game.channels[:1]) if game.is_pinned else game for game in games]
    queue = sorted(games, key=lambda game: (game.is_possible, not game.is_pinned, game.start))
    airing = [game for game in queue if grant(game, game.start, game.channels)]
    for game in airing:
        grant(game, game.opening, game.channels)
    moved = [game for game in airing if not grant(game, needs[game.series][0], game.channels[:1])]
    for game in moved:
        assert any(grant(game, needs[game.series][0], [channel]) for channel in game.channels[1:])
    return {
        f"{game.series} {role}": needs[game.series][2][0]
        for game in airing
        for role, start, _ in slots_by_role(game)
        if start >= needs[game.series][0]
    }


def check(day, games, overflow):
    """Returns the series whose required games air."""
    write_inputs(games, overflow)
    run = reconcile("out", timeout=10)
    assert run.returncode in (0, 1) and "warning" not in run.stderr, f"day {day}: {run.stderr}"
    guide = {airing.title.removesuffix(" (if necessary)"): airing.channel for airing in read_tv("out/guide.xml")}
    assert guide == best_plan(games), f"day {day}"
    return {game.series for game in games if not game.is_possible and f"{game.series} game" in guide}


for day in range(DAYS):
    rng = random.Random(day)
    games, overflow = draw_day(rng)
    required = check(day, games, overflow)

    pinned = [game._replace(is_pinned=rng.random() < 0.3) for game in games]
    check(day, pinned, overflow)

    # Whatever the model says, pinning possible games mustn't cost a required one its place.
    assert check(day, [game._replace(is_pinned=game.is_possible) for game in games], overflow) == required, f"day {day}"
