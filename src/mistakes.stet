// Finds the entries of a season that contradict each other. Casting goes by names, so a misspelled
// or repeated one would otherwise lose a rest period or a promise without anyone noticing.
import unicode
import ./season { Occasion, Season }

pub data Mistake {
  place: Text,  // As a path in the JSON, such as pairings[3].
  problem: Problem,
}

pub type Problem =
  | unknown_dancer(Text)
  | unknown_ballet(Text)
  | repeated
  | repeated_occasion
  | own_partner
  | not_before_season

pub fn Mistake.message(self) -> Text {
  reason: Text = match @problem {
    :unknown_dancer(name) => "no dancer is named \"{name}\""
    :unknown_ballet(name) => "no ballet is named \"{name}\""
    :repeated => "repeats an earlier entry"
    :repeated_occasion => "lists an occasion twice"
    :own_partner => "has one dancer in both roles"
    :not_before_season => "isn't before the season's first performance"
  }

  "{@place}: {reason}"
}

// Returns every mistake, so that the office can mend them all at once.
pub fn find_mistakes(season: Season) -> List<Mistake> {
  var review = Review {}
  for index, dancer in season.dancers { review.add_dancer("dancers[{index}]", dancer.name) }
  for index, ballet in season.ballets { review.add_ballet("ballets[{index}]", ballet.name) }

  var pairings = Set<(Text, Text, Text)>()
  for index, pairing in season.pairings {
    place = "pairings[{index}]"
    review.check_ballet(place, pairing.ballet)
    review.check_pair(place, pairing.dancers[0], pairing.dancers[1])
    if not pairings.add((pairing.ballet, pairing.dancers[0], pairing.dancers[1])) {
      review.note(place, :repeated)
    }
  }

  for index, performance in season.performances {
    place = "performances[{index}]"
    review.check_ballet(place, performance.ballet)
    review.check_occasions(place, performance.occasions)
  }

  // Two promises of the same thing might be meant to add up, or one to replace the other.
  var promises = Set<(Text, Text?, Occasion?)>()
  for index, promise in season.promises {
    place = "promises[{index}]"
    review.check_dancer(place, promise.dancer)
    if promise.ballet is some(ballet) { review.check_ballet(place, ballet) }
    if not promises.add((promise.dancer, promise.ballet, promise.occasion)) {
      review.note(place, :repeated)
    }
  }

  // Former dancers are added only now, since nothing but the past may name them.
  for index, name in season.former_dancers { review.add_dancer("former_dancers[{index}]", name) }
  opening = season.performances.min_by(performance => performance.date)?.date
  for index, past in season.past {
    place = "past[{index}]"
    if past.ballet is some(ballet) { review.check_ballet(place, ballet) }
    review.check_pair(place, past.dancers[0], past.dancers[1])
    review.check_occasions(place, past.occasions)
    if opening is some(date) and past.date >= date { review.note(place, :not_before_season) }
  }

  review.mistakes
}

// The names that have been declared so far, and the mistakes that have been found.
type Review { dancers: Names = Names {}, ballets: Names = Names {}, mistakes: List<Mistake> = [] }

type Names { exact: Set<Text> = Set(), keys: Set<Text> = Set() }

// Returns false if a name that looks the same was added before.
fn Names.add(edit self, name: Str) -> Bool {
  _ = @exact.add(name)
  @keys.add(unicode.name_key(name))
}

fn Review.note(edit self, place: Str, take problem: Problem) {
  @mistakes.push(Mistake { place, problem })
}

fn Review.add_dancer(edit self, place: Str, name: Str) {
  if not @dancers.add(name) { @note(place, :repeated) }
}

fn Review.add_ballet(edit self, place: Str, name: Str) {
  if not @ballets.add(name) { @note(place, :repeated) }
}

fn Review.check_dancer(edit self, place: Str, name: Str) {
  if not @dancers.exact.has(name) { @note(place, :unknown_dancer(name)) }
}

fn Review.check_ballet(edit self, place: Str, name: Str) {
  if not @ballets.exact.has(name) { @note(place, :unknown_ballet(name)) }
}

fn Review.check_pair(edit self, place: Str, first: Str, second: Str) {
  @check_dancer(place, first)
  if first == second { @note(place, :own_partner) } else { @check_dancer(place, second) }
}

fn Review.check_occasions(edit self, place: Str, occasions: [Occasion]) {
  if Set.of(occasions).size != occasions.size { @note(place, :repeated_occasion) }
}
