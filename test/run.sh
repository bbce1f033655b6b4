#!/bin/sh
# Runs the built program, $PROGRAM, on real files.
set -eu

echo '{"name": "Spring", "dancers": [], "ballets": [], "pairings": [], "performances": []}' > empty
"$PROGRAM" empty | grep -q Spring
"$PROGRAM" --help | grep -q SEASON
