{
  "name": "Spring 2027",
  "prestige": {"premiere": 10, "broadcast": 6, "matinee": 1, "ordinary": 2},
  "dancers": [
    {"name": "Ana Ruiz", "rest_days": 1},
    {"name": "Cora Lindqvist", "rest_periods": [{"from": "2027-03-12", "to": "2027-03-14"}]},
    {"name": "Emi Sato"},
    {"name": "Ben Okafor"},
    {"name": "Dev Rao", "rest_days": 1},
    {"name": "Félix Marchand"}
  ],
  "ballets": [
    {"name": "Giselle", "roles": [{"name": "Giselle", "rest_days": 2}, {"name": "Albrecht"}]},
    {"name": "Manon", "roles": [{"name": "Manon"}, {"name": "Des Grieux", "rest_days": 1}]}
  ],
  "pairings": [
    {"ballet": "Giselle", "dancers": ["Ana Ruiz", "Ben Okafor"]},
    {"ballet": "Giselle", "dancers": ["Cora Lindqvist", "Dev Rao"]},
    {"ballet": "Giselle", "dancers": ["Emi Sato", "Félix Marchand"]},
    {"ballet": "Giselle", "dancers": ["Emi Sato", "Ben Okafor"]},
    {"ballet": "Manon", "dancers": ["Ana Ruiz", "Dev Rao"]},
    {"ballet": "Manon", "dancers": ["Cora Lindqvist", "Ben Okafor"]},
    {"ballet": "Manon", "dancers": ["Emi Sato", "Félix Marchand"]}
  ],
  "performances": [
    {"date": "2027-03-02", "ballet": "Giselle", "occasions": ["premiere"]},
    {"date": "2027-03-06", "ballet": "Giselle", "occasions": ["matinee"]},
    {"date": "2027-03-06", "ballet": "Giselle", "occasions": ["broadcast"]},
    {"date": "2027-03-12", "ballet": "Manon", "occasions": ["premiere"], "prestige": 12},
    {"date": "2027-03-16", "ballet": "Manon"},
    {"date": "2027-03-19", "ballet": "Manon"}
  ],
  "promises": [
    {"dancer": "Ana Ruiz", "appearances": 2},
    {"dancer": "Cora Lindqvist", "appearances": 3, "ballet": "Manon"},
    {"dancer": "Dev Rao", "appearances": 1, "occasion": "premiere"}
  ],
  "past": [
    {"date": "2025-10-03", "dancers": ["Cora Lindqvist", "Ivan Petrov"], "occasions": ["premiere"]},
    {"date": "2026-10-02", "dancers": ["Ana Ruiz", "Ben Okafor"], "occasions": ["premiere"]},
    {"date": "2026-12-19", "dancers": ["Emi Sato", "Félix Marchand"], "occasions": ["broadcast"]}
  ],
  "former_dancers": ["Ivan Petrov"]
}
