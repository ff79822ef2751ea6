# Notes

## Open questions about the spec
- **What if a possible game has no room?** The spec only speaks of required games. A possible one is left out of the guide and reported too, and is tried again on every run.
- **What if a game fits, but its pregame show doesn't?** They move together if that makes room for both. Otherwise the game airs and the show is reported, since a show shouldn't cost a game its place.
- **May a regular program be cut short?** It never is. One that a game overlaps at all is displaced whole.

## Rules that must always hold
1. Programs never overlap on one channel.
2. A game is canceled only when the results make it unnecessary, and is called certain only when it will be played whoever wins.
3. A canceled game isn't in the guide, and a pregame show is never there without its game.
4. Every other game airs at its full length, on its own channel or a permitted overflow channel, or else it's reported.
5. A required game never loses its place to a possible game, a pregame show or a regular program.
6. A regular program is missing only while a game or a pregame show is using its time.
7. A broadcaster is told of each playoff change on its channels.
