#!/bin/sh
# Adds the library to a project of someone else's, which uses each part that README.md offers.
set -eu

project=$(dirname "$0")/..
stet new . tool empty
stet add "$project/src" ballet/casting
cp "$project/examples/spring.json" src/

cat > src/main.stet <<'END'
import ballet/casting { cast, publish }
import ballet/casting/report
import ballet/casting/rules
import ballet/casting/season { Promise, Season }

const spring: [u8] = embed "spring.json"

fn main() {
  var season = Season.from_json(spring)
  var casting = cast(season)
  Console.print(report.describe(season, casting).trim_end())

  for outcome in casting.promises {
    if outcome.missing > 0 { Console.print("{outcome.promise.dancer} is short by {outcome.missing}") }
  }

  var published = Season.from_json(publish(season, casting).to_json())
  published.today = published.performances[1].date
  published.performances[5].announced = ["Ben Okafor", "Cora Lindqvist"]
  for change in cast(published).changes { Console.print("{change.performance.date}: {change.reason}") }

  Console.print("as cast: {rules.keeps_the_rules(season, casting.sheets)}")
  casting.sheets[0].leads = ["Ana Ruiz", "Dev Rao"]
  Console.print("changed by hand: {rules.keeps_the_rules(season, casting.sheets)}")

  season.promises.push(Promise { dancer: "Zed", appearances: 1 })
  _ = cast(season) catch e {
    for mistake in e.mistakes { Console.print(mistake.message()) }
  }
}
END

cat "$project/examples/spring.txt" - > expected <<'END'
Cora Lindqvist is short by 1
2027-03-19: unrehearsed
as cast: true
changed by hand: false
promises[3]: no dancer is named "Zed"
END
stet run src/main.stet > out
diff expected out
