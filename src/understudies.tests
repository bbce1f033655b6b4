import ./samples { danced_by, day, giselle, pairing, two_pairs }
import ./season { Dancer, Period }

// Ana and Ben dance on each of these days.
fn ana_and_ben(days: [Int]) -> List<CastSheet> {
  days.map(number => danced_by(giselle(number), "Ana", "Ben"))
}

fn describe(understudy: Understudy?) -> Text {
  if understudy is some(named) { "{named.dancer} with {named.partner}" } else { "-" }
}

fn covers(season: Season, sheets: [CastSheet]) -> List<Text> {
  with_understudies(season, sheets)
    .map(sheet => sheet.understudies.map(one => describe(one)).join(", "))
}

test "a second pair covers both roles" {
  expect covers(two_pairs([]), ana_and_ben([1])) == ["Cora with Dev, Dev with Cora"]
}

test "someone who has rehearsed with the other lead is preferred" {
  var season = two_pairs([])
  season.pairings.push(pairing("Cora", "Ben"))
  expect covers(season, ana_and_ben([1])) == ["Cora with Ben, Dev with Cora"]
}

test "a lead neither understudies the other role, nor partners their own understudy" {
  season = Season {
    ..two_pairs([]),
    pairings: [pairing("Ana", "Ben"), pairing("Ben", "Dev"), pairing("Cora", "Ana")],
  }

  expect covers(season, ana_and_ben([1])) == ["-, -"]
}

test "nobody stands by if going on would cost them or their partner any rest" {
  var season = two_pairs([])
  season.dancers[2].rest_days = 1
  season.dancers[3].rest_periods = [Period { from: day(9), to: day(9) }]
  sheets = ana_and_ben([3, 4, 6, 9]) + [danced_by(giselle(5), "Cora", "Dev")]
  expect covers(season, sheets)[..4] == ["Cora with Dev, Dev with Cora", "-, -", "-, -", "-, -"]
}

test "the duty is shared" {
  var season = two_pairs([])
  season.dancers += [Dancer { name: "Eve" }, Dancer { name: "Finn" }]
  season.pairings.push(pairing("Eve", "Finn"))
  expect covers(season, ana_and_ben([1, 2]))
    == ["Cora with Dev, Dev with Cora", "Eve with Finn, Finn with Eve"]
}

test "an uncast performance has no understudies" {
  expect covers(two_pairs([]), [CastSheet { performance: giselle(1), leads: none }]) == ["-, -"]
}
