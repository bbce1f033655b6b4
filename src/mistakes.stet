// Finds the entries of a season that contradict each other. Casting goes by names, so a misspelled
// or repeated one would otherwise lose a rest period or a promise without anyone noticing.
pub module

import unicode
import ./season {
  Covers, Name, Occasion, Pair, Pairing, PastPerformance, Performance, Promise, Season,
}

pub data Mistake {
  place: Text,  // As a path in the JSON, such as pairings[3].
  problem: Problem,
}

pub type Problem =
  | unknown_dancer(Text)
  | unknown_ballet(Text)
  | repeated
  | repeated_occasion
  | own_partner
  | not_before_season

pub fn Mistake.message(self) -> Text {
  reason: Text = match @problem {
    :unknown_dancer(name) => "no dancer is named \"{name}\""
    :unknown_ballet(name) => "no ballet is named \"{name}\""
    :repeated => "repeats an earlier entry"
    :repeated_occasion => "lists an occasion twice"
    :own_partner => "has one dancer in both roles"
    :not_before_season => "isn't before the season's first performance"
  }

  "{@place}: {reason}"
}

// Whether a season can be cast: it declares each name that it uses, and enters nothing twice.
pub spec fn is_consistent(season: Season) -> Bool {
  look_different(dancer_names(season) + season.former_dancers)
    and look_different(ballet_names(season))
    and are_valid_pairings(season, season.pairings)
    and every performance in season.performances { is_valid_performance(season, performance) }
    and are_valid_promises(season, season.promises)
    and every past in season.past { is_valid_past(season, past) }
}

// What the search relies on: that a name picks out just one dancer or ballet.
pub proof fn names_are_unique(season: Season) {
  require is_consistent(season)
  claim season.dancers.all_distinct(dancer => dancer.name)
  claim season.ballets.all_distinct(ballet => ballet.name)
}

spec fn dancer_names(season: Season) -> [Name] { season.dancers.map(dancer => dancer.name) }
spec fn ballet_names(season: Season) -> [Name] { season.ballets.map(ballet => ballet.name) }

// Two names have the same key if they differ only in case, or in the spaces around them.
// It's optional only for the prover, to which none stands for a call that runs out of memory.
fn key_of(name: Name) -> Text? { unicode.name_key(name) }

spec fn look_different(names: [Name]) -> Bool { names.all_distinct(name => key_of(name)) }

spec fn are_valid_pairings(season: Season, pairings: [Pairing]) -> Bool {
  pairings.all_distinct(pairing => pairing) and every pairing in pairings {
    ballet_names(season).has(pairing.ballet) and is_valid_pair(season, pairing.dancers)
  }
}

spec fn is_valid_pair(season: Season, pair: Pair) -> Bool {
  dancer_names(season).has(pair[0]) and dancer_names(season).has(pair[1]) and pair[0] != pair[1]
}

spec fn is_valid_performance(season: Season, performance: Performance) -> Bool {
  ballet_names(season).has(performance.ballet)
    and performance.occasions.all_distinct(one => one)
    and (performance.announced is not some(pair) or is_valid_pair(season, pair))
    and (performance.announced_understudies is not some(covers) or are_valid_covers(season, covers))
}

spec fn are_valid_covers(season: Season, covers: Covers) -> Bool {
  every cover in covers { cover is not some(name) or dancer_names(season).has(name) }
}

spec fn are_valid_promises(season: Season, promises: [Promise]) -> Bool {
  promises.all_distinct(one => (one.dancer, one.ballet, one.occasion))
    and every promise in promises {
      dancer_names(season).has(promise.dancer)
        and (promise.ballet is not some(ballet) or ballet_names(season).has(ballet))
    }
}

spec fn is_valid_past(season: Season, past: PastPerformance) -> Bool {
  (past.ballet is not some(ballet) or ballet_names(season).has(ballet))
    and every name in past.dancers { (dancer_names(season) + season.former_dancers).has(name) }
    and past.dancers[0] != past.dancers[1]
    and past.occasions.all_distinct(one => one)
    and every performance in season.performances { past.date < performance.date }
}

// Returns every mistake, so that the office can mend them all at once.
pub fn find_mistakes(season: Season) -> List<Mistake> {
  claim result.is_empty() == is_consistent(season)

  var review = Review {}
  declare(edit review.dancers, "dancers", season.dancers.map(one => one.name), edit review.mistakes)
  declare(edit review.ballets, "ballets", season.ballets.map(one => one.name), edit review.mistakes)
  review.check_pairings(season)
  review.check_performances(season)
  review.check_promises(season)

  // Former dancers are added only now, since nothing but the past may name them.
  declare(edit review.dancers, "former_dancers", season.former_dancers, edit review.mistakes)
  review.check_past(season)
  review.mistakes
}

// The names that have been declared so far, and the mistakes that have been found.
type Review { dancers: Names = Names {}, ballets: Names = Names {}, mistakes: List<Mistake> = [] }

type Names {
  exact: Set<Text> = Set(),
  keys: Set<Text> = Set(),
  all: ProofOnly<List<Name>> = proof_only([]),
}
  claim every name: Text {
    @exact.has(name) == any one in @all { one == name }
  }
  claim every key: Text {
    @keys.has(key) == any one in @all { key_of(one) == some(key) }
  }

// Returns false if a name that looks the same was added before.
fn Names.add(edit self, name: Name) -> Bool {
  claim @all == old @all + [name]
  claim result == every one in old @all { key_of(one) != key_of(name) }

  @all = proof_only(@all + [name])
  _ = @exact.add(name)
  @keys.add(unicode.name_key(name))
}

fn declare(edit known: Names, field: Str, names: [Name], edit mistakes: List<Mistake>) {
  claim known.all == old known.all + names
  claim if old mistakes.is_empty() and look_different(old known.all) {
    mistakes.is_empty() == look_different(known.all)
  }

  claim mistakes.size >= old mistakes.size

  for index, name in names {
    invariant known.all == old known.all + names[..index]
    invariant mistakes.size >= old mistakes.size
    invariant if old mistakes.is_empty() and look_different(old known.all) {
      mistakes.is_empty() == look_different(known.all)
    }

    if not known.add(name) {
      mistakes.push(Mistake { place: "{field}[{index}]", problem: :repeated })
    }
  }
}

// Whether a check left the names alone, and noted a mistake unless `is_valid`.
spec fn Review.follows(self, before: Review, is_valid: Bool) -> Bool {
  @dancers.all == before.dancers.all
    and @ballets.all == before.ballets.all
    and (@mistakes.size == 0) == (before.mistakes.size == 0 and is_valid)
}

fn Review.check_pairings(edit self, season: Season) {
  proved require @dancers.all == dancer_names(season), @ballets.all == ballet_names(season)
  claim @follows(old self, are_valid_pairings(season, season.pairings))

  var seen = Set<Pairing>()
  for index, pairing in season.pairings {
    invariant @follows(old self, are_valid_pairings(season, season.pairings[..index]))
    invariant every one: Pairing { seen.has(one) == season.pairings[..index].has(one) }

    place = "pairings[{index}]"
    @check_ballet(place, pairing.ballet)
    @check_pair(place, pairing.dancers[0], pairing.dancers[1])
    if not seen.add(pairing) { @note(place, :repeated) }
  }
}

fn Review.check_performances(edit self, season: Season) {
  proved require @dancers.all == dancer_names(season), @ballets.all == ballet_names(season)
  claim @follows(old self, every one in season.performances { is_valid_performance(season, one) })

  for index, performance in season.performances {
    invariant @follows(old self, every done in 0..index {
      is_valid_performance(season, season.performances[done])
    })

    place = "performances[{index}]"
    @check_ballet(place, performance.ballet)
    @check_occasions(place, performance.occasions)
    if performance.announced is some(pair) { @check_pair(place, pair[0], pair[1]) }
    if performance.announced_understudies is some(covers) { @check_covers(place, covers) }
  }
}

// Two promises of the same thing might be meant to add up, or one to replace the other.
fn Review.check_promises(edit self, season: Season) {
  proved require @dancers.all == dancer_names(season), @ballets.all == ballet_names(season)
  claim @follows(old self, are_valid_promises(season, season.promises))

  var seen = Set<(Text, Text?, Occasion?)>()
  for index, promise in season.promises {
    invariant @follows(old self, are_valid_promises(season, season.promises[..index]))
    invariant every terms: (Text, Text?, Occasion?) {
      seen.has(terms)
        == any one in season.promises[..index] { (one.dancer, one.ballet, one.occasion) == terms }
    }

    place = "promises[{index}]"
    @check_dancer(place, promise.dancer)
    if promise.ballet is some(ballet) { @check_ballet(place, ballet) }
    if not seen.add((promise.dancer, promise.ballet, promise.occasion)) { @note(place, :repeated) }
  }
}

fn Review.check_past(edit self, season: Season) {
  proved require @dancers.all == dancer_names(season) + season.former_dancers
  proved require @ballets.all == ballet_names(season)
  claim @follows(old self, every past in season.past { is_valid_past(season, past) })

  opening = season.performances.min_by(performance => performance.date)?.date
  for index, past in season.past {
    invariant @follows(old self, every done in 0..index {
      is_valid_past(season, season.past[done])
    })

    place = "past[{index}]"
    if past.ballet is some(ballet) { @check_ballet(place, ballet) }
    @check_pair(place, past.dancers[0], past.dancers[1])
    @check_occasions(place, past.occasions)
    if opening is some(date) and past.date >= date { @note(place, :not_before_season) }
  }
}

fn Review.note(edit self, place: Str, take problem: Problem) {
  @mistakes.push(Mistake { place, problem })
}

fn Review.check_dancer(edit self, place: Str, name: Str) {
  if not @dancers.exact.has(name) { @note(place, :unknown_dancer(name)) }
}

fn Review.check_ballet(edit self, place: Str, name: Str) {
  if not @ballets.exact.has(name) { @note(place, :unknown_ballet(name)) }
}

fn Review.check_pair(edit self, place: Str, first: Str, second: Str) {
  @check_dancer(place, first)
  if first == second { @note(place, :own_partner) } else { @check_dancer(place, second) }
}

fn Review.check_covers(edit self, place: Str, covers: Covers) {
  for cover in covers {
    if cover is some(name) { @check_dancer(place, name) }
  }
}

fn Review.check_occasions(edit self, place: Str, occasions: [Occasion]) {
  if Set.of(occasions).size != occasions.size { @note(place, :repeated_occasion) }
}
