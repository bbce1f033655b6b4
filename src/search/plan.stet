// A season as the search sees it: nights in order of date, each with the pairs that could dance it.
// Dancers and promises are known by their positions in the season.
import ../promises { applies_to }
import ../season { Occasion, Pair, Performance, Season }

pub data Plan {
  nights: List<Night>,
  dancer_count: Size,
  // For each promise, how many of its appearances there are nights for. No casting gives the
  // others.
  wanted: List<Int>,
  // For each occasion by rank, and each dancer, how many dancers have waited longer for a turn.
  queues: List<List<Int>>,
}

pub data Night {
  performance: Int,  // Its position in the season.
  day: Int,
  prestige: Int,
  occasions: List<Int>,  // By rank, where 0 is the most prestigious occasion.
  choices: List<Choice>,
}

// A rehearsed pair that neither a rest period nor the last season keeps from a night.
pub data Choice {
  pairing: Int,
  leads: [Lead; 2],
  promises: List<Int>,  // Those that it would count toward.
}

pub data Lead { dancer: Int, rest_days: Int }

// The season must have no mistakes.
pub fn Plan.new(season: Season) -> Plan {
  company = Company(season)
  ranked = Occasion.all.sorted_by(occasion => -Int(season.prestige.of_occasion(occasion)))
  var nights = List<Night>()
  for index, performance in season.performances {
    nights.push(Night {
      performance: index,
      day: performance.date.day_number(),
      prestige: season.prestige.of_performance(performance),
      occasions: performance.occasions.filter_map(occasion => ranked.find(occasion)),
      choices: company.choices_for(performance),
    })
  }

  nights.sort_by(night => night.day)

  var chances = List.filled(season.promises.size, 0)
  for night in nights {
    for promise in Set.of(night.choices.flat_map(choice => choice.promises)) {
      chances[promise] += 1
    }
  }

  wanted = List.filled_by(chances.size, at => min(season.promises[at].appearances, chances[at]))
  queues = ranked.map(occasion => company.queue_for(occasion))
  Plan { nights, dancer_count: season.dancers.size, wanted, queues }
}

// What the season says about each dancer, gathered by dancer.
type Company {
  season: read Season,
  dancer_ids: Map<Text, Int>,
  role_rests: Map<Text, [Int; 2]>,
  promises: List<List<Int>>,
  past: List<List<PastRest>>,
}

data PastRest { day: Int, rest_days: Int }

fn Company.new(season: Season) -> Company {
  var company = Company {
    season,
    dancer_ids: Map(),
    role_rests: Map(),
    promises: List.filled(season.dancers.size, List<Int>()),
    past: List.filled(season.dancers.size, List<PastRest>()),
  }

  for id, dancer in season.dancers { company.dancer_ids[dancer.name] = id }
  for ballet in season.ballets {
    company.role_rests[ballet.name] = [ballet.roles[0].rest_days, ballet.roles[1].rest_days]
  }

  for id, promise in season.promises {
    dancer = company.id_of(promise.dancer)
    company.promises[dancer].push(id)
  }

  for past in season.past {
    for role, name in past.dancers {
      dancer = company.dancer_ids.get(name) else continue  // A former dancer.
      rest_days = company.rest_days(dancer, past.ballet, role)
      company.past[dancer].push(PastRest { day: past.date.day_number(), rest_days })
    }
  }

  company
}

fn Company.id_of(self, name: Str) -> Int {
  @dancer_ids.get(name) else panic("a season with an unknown dancer is refused")
}

fn Company.rest_days(self, dancer: Int, ballet: Str?, role: Int) -> Int {
  own = @season.dancers[dancer].rest_days
  name = ballet else return own
  rests = @role_rests.get(name) else panic("a season with an unknown ballet is refused")
  max(own, rests[role])
}

fn Company.leads(self, ballet: Str, pair: Pair) -> [Lead; 2] {
  first = @id_of(pair[0])
  second = @id_of(pair[1])
  [
    Lead { dancer: first, rest_days: @rest_days(first, ballet, 0) },
    Lead { dancer: second, rest_days: @rest_days(second, ballet, 1) },
  ]
}

fn Company.is_away(self, dancer: Int, performance: Performance) -> Bool {
  date = performance.date
  @season.dancers[dancer].rest_periods.any(period => period.from <= date <= period.to)
    or @past[dancer].any(past => date.day_number() - past.day <= past.rest_days)
}

// Those who have never had a turn are at the front, and those who had it last are at the back.
fn Company.queue_for(self, occasion: Occasion) -> List<Int> {
  var last_turns = List.filled(@season.dancers.size, Int.min_value())
  for past in @season.past {
    if not past.occasions.has(occasion) { continue }
    for name in past.dancers {
      dancer = @dancer_ids.get(name) else continue
      last_turns[dancer] = max(last_turns[dancer], past.date.day_number())
    }
  }

  in_order = last_turns.sorted()
  last_turns.map(day => in_order.partition_point(other => other < day))
}

fn Company.choices_for(self, performance: Performance) -> List<Choice> {
  var choices = List<Choice>()
  for index, pairing in @season.pairings {
    if pairing.ballet != performance.ballet { continue }
    leads = @leads(pairing.ballet, pairing.dancers)
    if leads.any(lead => @is_away(lead.dancer, performance)) { continue }
    promises = leads
      .flat_map(lead => @promises[lead.dancer])
      .filter(id => applies_to(@season.promises[id], performance))
    choices.push(Choice { pairing: index, leads, promises })
  }

  choices
}
