# Reviews

## 2027-01-07, at ad84cd7
One bug was found. In the cases below, all times are on 2027-05-19 in UTC, and each series is best of 3 with no results. So game 1 is required, and game 3 is possible.

### Bug: a pregame show is dropped for "no room", though its game airs and its time is free
**Input.** `one` overflows to `two`, which has no overflow. There are no pins, and no `--previous`. The regular listings have Quiz on `two` from 18:30 to 19:00. The games file has, in this order:

| Channel | Times | Listing |
|-|-|-|
| `one` | 18:00 to 20:30 | west/1 |
| `one` | 19:00 to 21:30 | east/1 |
| `two` | 19:00 to 21:30 | east/1 |
| `two` | 18:30 to 19:00 | east/1's pregame show |

**Right answer.** `two` airs the show and then east game 1, just as they're listed. Quiz is displaced, and nothing is reported. The game airs on `two` at its times, so that listing counts as placed, and README.md gives room to pregame shows before regular programs.

**What it did.** `two` airs Quiz and then east game 1. The exit code is 0, standard error has "Pregame show not placed", and the notice has this under `two`:

```text
  Wed 2027-05-19 18:30 to 19:00 +0000  Removed    east/1 pregame [east game 1 pregame], as there's no room for it
  Wed 2027-05-19 18:30 to 19:00 +0000  Restored   Quiz
```

The ticket that made such a listing count as placed said "What airs doesn't change". It's called a bug all the same, since a show loses its time to a regular program, and the broadcaster is given a reason that's false.

### For the owner to decide
Each was seen, and could hurt a user. None is ruled out by README.md or NOTES.md.

1. **A pin doesn't hold a possible game against a required one.** `one` has no overflow, east/1 from 19:00 to 21:30, and a pinned west/3 from 20:00 to 22:30. West game 3 is left out and reported, with exit code 0. The ticket says that the unpinned game gives way. This is the open question in NOTES.md.
2. **One game can air twice while a required game doesn't air at all.** With no overflow, east/1 is on `one` and `two` at 19:00, and west/1 is on `two` at 20:00. East game 1 keeps both channels, and west game 1 is reported, with exit code 1. A second listing even overflows onto another game's channel, and keeps it out, when it would have counted as placed without moving.
3. **Just past the search's limit, required games are reported that would fit.** The table counts days out of 300, each built so that everything fits. Every such run had the warning. An overbooked evening of 100 games on 40 channels took up to 54 seconds.

   | Day | A required game was reported | Anything was reported |
   |-|-|-|
   | 24 games on 8 channels, within the limit | 0 | 0 |
   | The same, with shows that end 5 minutes before their games | 0 | 24 |
   | 18 games on 9 channels | 7 | 21 |
   | 30 games on 10 channels | 28 | 124 |
   | 36 games on 12 channels | 67 | 221 |

4. **A notice can make a program seem gone when it's back.** With `fill`, Film runs from 18:00 to 20:00 and a game starts at 19:00. The desk then shortens Film to end at 19:00. The next notice says only "Removed  Film (cut short)", so that hour looks empty, though the guide has Film.
5. **A channel's last program with no stop can be cut off without a word.** Film starts at 18:59, and a game at 19:00. Both are in the guide, and the notice says "No changes."
6. **A required game that's dropped from the games file by mistake raises no alarm.** It's "Removed … as it's no longer listed", with exit code 0 and nothing on standard error.
7. **A broadcaster that takes over a channel isn't told what's on it.** If a channel with a game changes hands between two runs, its new owner's notice says "No changes."

### What else was tried, with nothing wrong
- 8,660 drawn runs, in chains of four, with changing results, pins, fill, overflow and listings, and games on several channels. Each guide, exit code and count of reports matched a separate model, and applying each notice to the previous guide gave the new games, shows, parts and fillers.
- Days of 24 games on 8 channels, with pins chosen to slow the search. None took half a second, or had the warning.
- Bad, repeated and misspelled pins. Odd CSV headers, quotes and line ends. Other encodings, namespaces, the years 0 and 9999, and titles that are empty, huge, or like the program's own marks and records.
- A previous guide that's cut short, doubled, nested, piped in or reached through a link. A guide given as either listings file, a save that fails halfway, and eight runs at once into one folder.
- 240 MB of listings took 30 seconds, and 56 games that are each on 200 channels took 14.
