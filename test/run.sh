#!/bin/sh
# Runs the built program, $PROGRAM, on real files.
set -eu

cat > season.json <<'END'
{
  "name": "Gala",
  "dancers": [{"name": "Ana"}, {"name": "Ben"}],
  "ballets": [{"name": "Giselle", "roles": [{"name": "Giselle"}, {"name": "Albrecht"}]}],
  "pairings": [{"ballet": "Giselle", "dancers": ["Ana", "Ben"]}],
  "performances": [{"date": "2027-03-01", "ballet": "Giselle"}],
  "promises": [{"dancer": "Ana", "appearances": 3}]
}
END
"$PROGRAM" season.json > out
grep -Eq '^  Albrecht +Ben +no understudy$' out
grep -Eq '^Ana +any +any +3 +1 +2$' out

code=0
"$PROGRAM" season.json > /dev/full 2> err || code=$?
test "$code" = 3

"$PROGRAM" --help | grep -q SEASON
