# Reviews

## 2027-01-07, at ad84cd7
One bug was found. In the cases below, all times are on 2027-05-19 in UTC, and each series is best of 3 with no results. So game 1 is required, and game 3 is possible.

### Bug: a pregame show is dropped for "no room", though its game airs and its time is free
**Input.** `one` overflows to `two`, which has no overflow. There are no pins, and no `--previous`. The regular listings have Quiz on `two` from 18:30 to 19:00. The games file has, in this order:

| Channel | Times | Listing |
|-|-|-|
| `one` | 18:00 to 20:30 | west/1 |
| `one` | 19:00 to 21:30 | east/1 |
| `two` | 19:00 to 21:30 | east/1 |
| `two` | 18:30 to 19:00 | east/1's pregame show |

**Right answer.** `two` airs the show and then east game 1, just as they're listed. Quiz is displaced, and nothing is reported. The game airs on `two` at its times, so that listing counts as placed, and README.md gives room to pregame shows before regular programs.

**What it did.** `two` airs Quiz and then east game 1. The exit code is 0, standard error has "Pregame show not placed", and the notice has this under `two`:

```text
  Wed 2027-05-19 18:30 to 19:00 +0000  Removed    east/1 pregame [east game 1 pregame], as there's no room for it
  Wed 2027-05-19 18:30 to 19:00 +0000  Restored   Quiz
```

The ticket that made such a listing count as placed said "What airs doesn't change". It's called a bug all the same, since a show loses its time to a regular program, and the broadcaster is given a reason that's false.

### For the owner to decide
Each was seen, and could hurt a user. None is ruled out by README.md or NOTES.md.

1. **A pin doesn't hold a possible game against a required one.** `one` has no overflow, east/1 from 19:00 to 21:30, and a pinned west/3 from 20:00 to 22:30. West game 3 is left out and reported, with exit code 0. The ticket says that the unpinned game gives way. This is the open question in NOTES.md.
2. **One game can air twice while a required game doesn't air at all.** With no overflow, east/1 is on `one` and `two` at 19:00, and west/1 is on `two` at 20:00. East game 1 keeps both channels, and west game 1 is reported, with exit code 1. A second listing even overflows onto another game's channel, and keeps it out, when it would have counted as placed without moving.
3. **Just past the search's limit, required games are reported that would fit.** The table counts days out of 300, each built so that everything fits. Every such run had the warning. An overbooked evening of 100 games on 40 channels took up to 54 seconds.

   | Day | A required game was reported | Anything was reported |
   |-|-|-|
   | 24 games on 8 channels, within the limit | 0 | 0 |
   | The same, with shows that end 5 minutes before their games | 0 | 24 |
   | 18 games on 9 channels | 7 | 21 |
   | 30 games on 10 channels | 28 | 124 |
   | 36 games on 12 channels | 67 | 221 |

4. **A notice can make a program seem gone when it's back.** With `fill`, Film runs from 18:00 to 20:00 and a game starts at 19:00. The desk then shortens Film to end at 19:00. The next notice says only "Removed  Film (cut short)", so that hour looks empty, though the guide has Film.
5. **A channel's last program with no stop can be cut off without a word.** Film starts at 18:59, and a game at 19:00. Both are in the guide, and the notice says "No changes."
6. **A required game that's dropped from the games file by mistake raises no alarm.** It's "Removed … as it's no longer listed", with exit code 0 and nothing on standard error.
7. **A broadcaster that takes over a channel isn't told what's on it.** If a channel with a game changes hands between two runs, its new owner's notice says "No changes."

### What else was tried, with nothing wrong
- 8,660 drawn runs, in chains of four, with changing results, pins, fill, overflow and listings, and games on several channels. Each guide, exit code and count of reports matched a separate model, and applying each notice to the previous guide gave the new games, shows, parts and fillers.
- Days of 24 games on 8 channels, with pins chosen to slow the search. None took half a second, or had the warning.
- Bad, repeated and misspelled pins. Odd CSV headers, quotes and line ends. Other encodings, namespaces, the years 0 and 9999, and titles that are empty, huge, or like the program's own marks and records.
- A previous guide that's cut short, doubled, nested, piped in or reached through a link. A guide given as either listings file, a save that fails halfway, and eight runs at once into one folder.
- 240 MB of listings took 30 seconds, and 56 games that are each on 200 channels took 14.

## 2027-01-08, at d865a2d
This looked where the review above didn't. Two bugs were found, and neither gives a wrong guide. The code hasn't changed, so the bug above is still there. Times and series are as above, except in the cases from example/.

### Bug 1: a large XML comment makes a run take minutes
**Input.** Regular listings of the largest size that README.md names: two weeks of half-hour programs on 744 channels, each with a `<desc>` of 340 characters (499,968 programs, 236 MB). The first week is commented out, with one `<!--` and one `-->`. The games file has one game.

**Right answer.** The guide, in seconds. The same run takes 10 seconds with that week deleted, and 23 with it left in. Python's `ElementTree.fromstring` reads the commented file in 2.

**What it did.** It wrote the right guide, after 262 seconds. The delay grows with the square of the comment's size, so small files hardly show it. This was with Python 3.11.7 and Expat 2.5.0.

| Programs | With no comment | With half in a comment |
|-|-|-|
| 40,320 | 1 s | 2 s |
| 100,800 | 4 s | 12 s |
| 201,600 | 8 s | 46 s |
| 499,968 | 23 s | 262 s |

### Bug 2 (minor): the previous guide's folder is accepted for `--out` if that guide has another name
**Input.** Do Monday's run from README.md, and copy `tmp/monday/guide.xml` to `tmp/monday/sent.xml`. Then do Tuesday's with `--previous tmp/monday/sent.xml --out tmp/monday`.

**Right answer.** Exit code 2, and nothing written. README.md says of the `--out` folder, "It can't be the previous guide's."

**What it did.** The exit code was 0, and Monday's two notices and `guide.xml` were overwritten. `sent.xml` was left alone.

### For the owner to decide
Each was seen, and could hurt a user, but an owner could fairly have wanted it.

1. **If an option is given twice, the first file is ignored without a word.** Split example/games.xml by series, and give `--games west.xml --games east.xml` with Tuesday's results. West game 4 is required, but it isn't in the guide or in any notice. The exit code is 0, with nothing on standard error. `--regular` and `--results` do the same. Many commands let the last one win, but a desk with a file for each series or broadcaster would lose listings.
2. **A broadcaster's own airing of a game can be replaced by another's, under "No changes."** North's `one` overflows to Metro's `two`. Both have east/1 at 19:00, and Metro's is "Hawks at Owls, en español". Then west/1 is added on `one` from 18:00 to 20:30. North's "Hawks at Owls" moves to `two`, and the Spanish listing is gone from the guide. Metro isn't told, and the exit code is 0.
3. **A certain game still says "(if necessary)" if that isn't at the very end of its title.** With the series at 1–1, east/3 stays "Game 3 (if necessary): A at B" in the guide and on its "Confirmed" line. A no-break space inside the mark, or after it, does the same. README.md speaks only of how a title ends, but rule 9 in NOTES.md reads as if it covered this.
4. **A program with no stop is displaced by the game that it left room for.** News starts at 18:00 with no stop, and the next regular program is at 21:30, since a game has 19:00 to 21:30. Without `fill`, News is dropped, and its hour is dead air.
5. **One odd listing on any channel stops the whole run.** Two programs that share a slot by XMLTV's `clumpidx` ("0/2" and "1/2") are refused as overlapping, with exit code 2, even on a channel that isn't in the league file. So is a program of no length.
6. **An older results file brings a canceled game back, with no warning.** After a run at 2–0, give a file with only game 1's result. East game 3 is "Added", the program that had been restored is displaced, and the exit code is 0.
7. **The alarm goes on after a game has been played.** If two games clashed with no overflow, and both now have results, one is still "REQUIRED GAME NOT PLACED", with exit code 1, while both are in the games file. That could hide a new one.

### What else was tried
Nothing was wrong with these:
- 2,000 drawn days of 6 games for 4 broadcasters, with gaps between shows and their games, pins, fill, six zones, odd seconds, New Year's Eve and programs with no stop. Each plan was the best of all arrangements, down to which games move and where. A second run, with the regular listings shuffled, gave the same guide and no changes.
- About 10,000 days of 24 games on 8 channels, drawn and then altered step by step to slow the search. None had the warning, and the slowest took half a second. Thirty such days in one file took 13 seconds.
- 20,000 channels for 2,000 broadcasters (4 seconds), and four clashing games on each of 200 channels that share their overflow (under a second).
- A game across the end of summer time. Titles in Japanese and Persian, or with comments, instructions or CDATA inside. Odd game numbers, repeated JSON names and CSV columns, and the largest `best_of`.
- An `--out` that's empty, a file, not UTF-8 or reached through `..`. An empty or misleading environment, and starting the program through a link.

These were seen, and are too slight or unlikely to count:
- A full standard output gives exit code 101, after the files are saved. So does a program with 300,000 nested elements, before any is.
- A line break or a direction mark in a title is shown as U+FFFD in a notice.
- In a file with XMLTV's DOCTYPE, an undeclared entity in an attribute is dropped, so `role="Ren&eacute;e"` becomes "Rene".
