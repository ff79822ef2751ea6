#!/bin/sh
# Runs the README's example, and checks that the README shows the notice that it writes.
set -eu
top=$(dirname "$0")/..

reconcile() {
  "$PROGRAM" --regular "$top/example/regular.xml" --games "$top/example/games.xml" \
    --league "$top/example/league.json" "$@"
}

reconcile --results "$top/example/results-monday.csv" --out monday
reconcile --results "$top/example/results-tuesday.csv" --previous monday/guide.xml --out tuesday
sed -n '/^Change notice for North Sports/,/^```/p' "$top/README.md" | sed '$d' |
  diff - tuesday/notice-north.txt
