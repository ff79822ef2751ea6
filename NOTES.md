# Notes

## Open questions about the spec
None.

## Rules that must always hold
1. Programs never overlap on one channel.
2. A game is canceled only when the results make it unnecessary, and is called certain only when it will be played whoever wins.
3. A canceled game isn't in the guide, and a pregame show is never there without its game.
4. Every other game airs at its full length, on its own channel or a permitted overflow channel, or else it's reported. Its pregame show airs with it, or else is reported. A game counts as airing if another listing of it airs at exactly its times on a channel that it may use. So does a show, on its own channel or the one that its game shares. Nothing that airs or is canceled is reported, and the exit code is 1 just when a required game is.
5. A required game never loses its place to a possible game, a pregame show or a regular program. A pinned game never loses its place to an unpinned one, unless it's only possible and the other is a required game that can't move to overflow. A pregame show whose game counts as placed never loses its time to a regular program.
6. On a day within README.md's limit for the search, a game is left out only if no arrangement has room for it beside the games that air and come before it in priority.
7. A pinned game, or its pregame show, never airs on a channel where it isn't listed.
8. A channel that airs a game at just the times that it lists it has its own listing of it.
9. A game and its pregame show say "(if necessary)" just when the game is possible. A certain one has it nowhere in any title.
10. A regular program is missing only while a game or a pregame show is using its time.
11. On a channel with `fill`, every moment that had a regular program has exactly one program in the guide. A part airs only in its own program's time, and filler only in displaced programs' time.
12. A broadcaster is told of each playoff change on its channels. That includes every program that's displaced, every part and filler that comes or goes, and every regular program that airs where the previous guide had a part or a filler.

## Other rules
- An option that's given twice is refused, even with the same value.
- A series is best of an odd number of games.
- Results may be in any order. One that skips a game, repeats one, names another team or comes after the series ended is refused.
- An id of a series or a broadcaster has only lower-case letters, digits, `-` and `_`.
- Each channel with a game, and each overflow channel, belongs to exactly one broadcaster. An overflow channel may be another broadcaster's, and has to appear in one of the XMLTV files, even if all of the games that could use it are pinned.
- Overflow isn't passed on: a game may use its own channel's list, and not the lists of the channels on it.
- A game may be listed on several channels, once on each, with at most one pregame show on each. If one listing loses its overflow channel while its own was already airing the game, it gets no report, but the overflow channel is told that there's no room for it.
- A listing that overflows onto a channel's own listing of the game shares as one with no room does, whatever the file's order: on its own channel if that airs the game, or else on the first overflow channel that does. If its show has no room there, it may still air on the channel that the listing overflowed onto.
- If a listing has moved to overflow, and another then brings its game to its own channel, it airs on both. Its show airs on each that has room, and is reported only if neither has.
- Shows that share an airing all air if their times don't overlap.
- Each title of a possible game or its show gains " (if necessary)", unless it has that mark already. The mark counts anywhere in a title and in any case. A no-break space counts as a space, and so does a tab or a line break beside the mark, but not inside it.
- A certain game's titles lose each mark and the spaces before it, and then any spaces that are left at either end. A title that had no mark keeps any no-break spaces there.
- A required game that isn't in the games file isn't reported, since the listings may cover only a few days.
- A possible game that had no room is tried again on every run.
- A game and its pregame show move together if that makes room for both. Otherwise the game airs and the show is reported.
- Carrying everything comes before staying put, so a certain game may move to make room for a possible one or for a pregame show.
- Regular listings that overlap each other, or a program that doesn't stop after it starts, are refused.
- An XMLTV file is refused if it has a listing that isn't a `<programme>` directly inside `<tv>`, as when one file is pasted into another. Anything else in `<tv>` that isn't a `<channel>` is ignored.
- Fillers that have become one stay filler, even if that lasts `min_minutes` or more.
- A fill title is blank if it's all Unicode white space, and otherwise loses the spaces around it, as listed titles do. One with U+FFFE or U+FFFF is refused, since XML can't hold them. So is `"fill": null`.
- An empty title becomes just "(cut short)" or "(joined in progress)" in a part.
- The times of a part or a filler are written in full, with a numeric zone. If that would take one past the year 9999, the run is refused.
- A playoff listing needs a stop time. A regular program without one runs until the next regular one on its channel, and the guide says so. If there's none, it counts as one second, so a film at 19:00 stays in the guide before a game at 19:01, and no notice mentions it.
- A time with no zone is in UTC. Zones with names other than UTC, GMT and Z are refused.
- The guide is in UTF-8, by channel and then by time. It keeps all that a `<programme>` or a `<channel>` held, apart from comments and processing instructions. If both files declare a channel, the regular one's is used.
- With no `--previous`, "(if necessary)" is compared with how each game stood before any was played, whatever its listed title says.
- A notice doesn't tell of a game's or a show's new title or details. Every broadcaster gets one, and what has no room is repeated in each until it's placed. If its game is canceled instead, the alert just stops, with no "Canceled" line unless the previous guide had it.
- A programme is a part or a filler only if its file has a `<?playoff-patch?>` with its channel, start and first title. One is refused in the regular listings, and in a previous guide on a channel that has no broadcaster, as a game is.
- A program is recorded as displaced if a `<?playoff-displaced?>` has its channel, start and first title. A part or a filler is unchanged if its channel, times and first title are.
- Among a notice's lines with the same start, the parts and fillers that are "Removed" come first, and those that are "Added" come last.
- A file with a damaged `<?playoff-displaced?>` or `<?playoff-patch?>` is refused.
- A game that leaves one channel and comes to another has moved, even if the desk or the league file moved it. It's "no longer listed" only if the games file has fewer listings of it than there were airings.
- A game that was on overflow, and has no room on its own channel once it's pinned, is "Removed" from the overflow channel "as it may no longer use this channel".
- Each file is saved whole, and the guide last. After exit code 3 some notices may be new, so run it again. Other files in the folder are left alone.
