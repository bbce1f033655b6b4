// These tests run the real main on a simulated machine.
import json
import server/scenarios { CommandResult, run_command }
import ./casting { Casting }
import ./samples {
  announced, covered, day, for_ana, giselle, one_pair, pairing, past_premiere, rest_from, two_pairs,
}
import ./season { Dancer, PastPerformance }

fn with_season(season: Season, scene: fn()) {
  scenarios.run(main, autostart: false, files: [("season.json", json.encode(season))], scene)
}

test "a season is read from a file or from standard input" with scenarios {
  season = two_pairs([giselle(1)])
  with_season(season, () => {
    result = run_command("season.json")
    expect result.exit_code == 0 and result.stdout.starts_with("Spring\n")
    expect run_command("-", input: json.encode(season)) == result
  })
}

test "input that can't be used is explained, and nothing is printed" with scenarios {
  with_season(two_pairs([]), () => {
    expect run_command("x")
      == CommandResult { exit_code: 2, stderr: "leading-roles: \"x\": no such file or folder\n" }
    expect run_command("-", input: `{"name": "Spring"}`)
      == CommandResult { exit_code: 1, stderr: "leading-roles: \"dancers\": is needed\n" }
  })
}

test "each mistake in a season gets a line" with scenarios {
  with_season(Season { ..two_pairs([]), former_dancers: ["Ana", "Ben"] }, () => {
    stderr = "leading-roles: former_dancers[0]: repeats an earlier entry\n"
      + "leading-roles: former_dancers[1]: repeats an earlier entry\n"
    expect run_command("season.json") == CommandResult { exit_code: 1, stderr }
  })
}

test "a mistake spells out an invisible mark that keeps a name from matching" with scenarios {
  var season = two_pairs([giselle(1)])
  season.performances[0].ballet = "Giselle\u{200f}"
  with_season(season, () => {
    stderr = `leading-roles: performances[0]: no ballet is named "Giselle\xe2\x80\x8f"` + "\n"
    expect run_command("season.json") == CommandResult { exit_code: 1, stderr }
  })
}

const spring: [u8] = embed "../examples/spring.json"
const spring_report: [u8] = embed "../examples/spring.txt"

test "the example prints its cast sheets, shares and unmet promise" with scenarios {
  with_season(two_pairs([]), () => {
    expect run_command("-", input: spring.utf8_lossy())
      == CommandResult { stdout: spring_report.utf8_lossy() }
  })
}

test "--json prints what the library returns" with scenarios {
  season = two_pairs([giselle(1, [:premiere]), giselle(1), giselle(1)])
  with_season(season, () => {
    printed = run_command("season.json --json --effort 5").stdout
    expect json.decode<Casting>(printed) == cast(season, effort: 5)
    expect run_command("season.json --effort 0").exit_code == 2
  })
}

test "--json lists each change, with null leads if it's uncast" with scenarios {
  season = Season { ..two_pairs([for_ana(1)]), pairings: [] }
  with_season(season, () => {
    printed = json.parse(run_command("season.json --json").stdout)
    performance =
      `{"date":"2027-03-01","ballet":"Giselle","occasions":[],"announced":["Ana","Ben"]}`
    expect printed.at("changes").json().words().list().join("")
      == `[{"performance":`
        + performance
        + `,"announced":["Ana","Ben"],"leads":null,"reason":"unrehearsed"}]`
  })
}

test "--json lists each change of understudy, with null if there's none now" with scenarios {
  season = Season { ..two_pairs([covered(giselle(1), [none, "Dev"])]), pairings: [] }
  with_season(season, () => {
    printed = json.parse(run_command("season.json --json").stdout)
    performance = `{"date":"2027-03-01","ballet":"Giselle","occasions":[],"announced_understudies":[null,"Dev"]}`
    expect printed.at("understudy_changes").json().words().list().join("")
      == `[{"performance":`
        + performance
        + `,"role":"Albrecht","announced":"Dev","understudy":null}]`
  })
}

test "--json lists each performance that's newly cast" with scenarios {
  with_season(one_pair([for_ana(1), giselle(3)]), () => {
    printed = json.parse(run_command("season.json --json").stdout)
    performance = `{"date":"2027-03-03","ballet":"Giselle","occasions":[]}`
    expect printed.at("newly_cast").json().words().list().join("")
      == `[{"performance":` + performance + `,"leads":["Ana","Ben"]}]`
  })
}

test "--json has each list of changes, even if it's empty" with scenarios {
  with_season(two_pairs([giselle(1)]), () => {
    printed = json.parse(run_command("season.json --json").stdout)
    expect printed.at(each("changes", "understudy_changes", "newly_cast")).json() == "[]"
  })
}

test "a wrong announced cast is refused, whether or not it's over" with scenarios {
  performance = each(announced(giselle(1), "Zoe", "Ben"), announced(giselle(1), "Ana", "Ana"))
  with_season(Season { ..two_pairs([performance]), today: day(each(1, 2)) }, () => {
    result = run_command("season.json")
    expect result.exit_code == 1 and result.stdout == ""
  })
}

test "wrong announced understudies are refused, whether or not they're over" with scenarios {
  season = Season { ..two_pairs([covered(giselle(1), ["Cora", "Dev"])]), today: day(each(1, 2)) }
  bad = each(`["Zoe","Dev"]`, `["Cora"]`, `["Cora","Dev","Ana"]`, `[]`, `[null]`, `["Cora"," "]`)
  field = `"announced_understudies":`
  with_season(season, () => {
    expect run_command("season.json").exit_code == 0
    result =
      run_command("-", input: json.encode(season).replace(field + `["Cora","Dev"]`, field + bad))
    expect result.exit_code == 1 and result.stdout == ""
    expect result.stderr.contains("performances[0]")
  })
}

test "--publish prints the season with its casts announced, but not with --json" with scenarios {
  season = Season { ..two_pairs([giselle(1), giselle(2)]), today: day(2) }
  with_season(season, () => {
    printed = run_command("season.json --publish").stdout
    expect Season.from_json(printed) == publish(season, cast(season))
    expect printed.count(`"announced"`) == 1
    expect run_command("-", input: printed).stdout.contains("Nothing changed")

    refused = run_command("season.json --publish --json")
    expect refused.exit_code == 2 and refused.stdout == ""
  })
}

test "--publish announces understudies, with null for a role that has none" with scenarios {
  var season = two_pairs([1, 3].map(number => for_ana(number)))
  season.dancers.push(Dancer { name: "Gia", rest_periods: rest_from(3, 3) })
  season.pairings[1] = pairing("Gia", "Ben")
  with_season(season, () => {
    printed = run_command("season.json --publish").stdout
    expect printed.count("announced_understudies") == 1
    covers = json.parse(printed).at("performances").item(0).at("announced_understudies").json()
    expect covers.words().list().join("") == `["Gia",null]`
    expect run_command("-", input: printed) == run_command("season.json")
  })
}

test "--publish keeps a past performance's prestige, and gives none to the others" with scenarios {
  plain = past_premiere(-300, "Ana", "Ben")
  season = Season {
    ..two_pairs([giselle(1)]),
    past: [PastPerformance { ..plain, prestige: 20 }, plain],
  }

  with_season(season, () => {
    expect Season.from_json(run_command("season.json --publish").stdout).past == season.past
  })
}
