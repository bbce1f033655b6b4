# Reviews

## 2027-01-09, of 4909860

**No bug found.**

### What was tried
- 6,000 drawn seasons of up to 6 performances, against a separately written program that tries every
  casting. They mixed rests, promises, past seasons, `today`, and announced leads and understudies.
  All agreed on the six aims, the understudies and the missing appearances. Each kept its casts when
  it was published and cast again, and kept its leads when its understudies weren't announced.
- The seven cases of the ticket on announced understudies.
- About 100 seasons of 100 to 144 performances, each built around a known full casting, then partly
  announced and cast again. No announced cast changed where none had to. 2,006 performances took
  31 s to cast, and 79 s to recast after an injury.
- JSON that's empty, cut short, doubled or has a repeated or unknown field; extreme dates and numbers;
  look-alike, right-to-left and control characters in names; a link, a folder and a full disk; the
  command piped into itself; and the library from another project.

### For the owner to decide
README.md or NOTES.md allows each of these, but each could hurt someone. Unless it says otherwise,
the pairs are Ana–Ben, Cora–Dev and Emi–Finn, and the evenings are announced for Ana–Ben.

1. **An understudy can lose a night without anyone being told.** The 1st has the understudies
   `["Cora", "Dev"]`, and Dev has a rest period that day. Emi and Finn cover it, so Cora is off too,
   and the report says "Nothing changed in the announced casts." Should it list such changes?
2. **Setting `today` alone can change an understudy's partner.** The pairs are Ana–Ben, Cora–Dev and
   Cora–Finn. Publish the 1st and 3rd, and the 3rd has Cora with Finn. Set `today` to the 2nd, and it
   has Cora with Dev, who had no reason to keep that evening free. Should partners stay too?
3. **One day off can change every cast.** Ana–Ben and Cora–Dev are the only pairs, have one rest day
   each, and are announced in turn for 120 days. Give Ana a rest period on the 61st, which is hers.
   All 120 casts change, where leaving that night uncast would change one. Is there a limit to what
   saving a performance is worth?
4. **When rests leave no room, promises that could be kept often aren't.** Twenty seasons had 120
   daily performances, six couples with five rest days and three days off each, some mixed pairs, and
   a known casting that keeps every promise. Eleven got a night uncast and two appearances missing,
   and three still did at `--effort 400`. The report warns of it, but `--publish` doesn't. Casting
   those eleven again, just as published, found the missing night in nine, by changing 6 to 109
   announced casts. Should the first search go on for longer when there's a shortfall?
5. **A dancer can go without a premiere needlessly, with no warning.** Twelve seasons of 100
   performances had every appearance promised (`make_season(seed, 10, 10, 10, 0)` in test/large.py,
   seeds 0 to 11). In eight, `--effort 400` gave one or two more dancers a premiere than the default
   did, at no other cost in the first four aims. Should the report say when it may not be the fairest?
6. **Standing by is shared by the order of the file, and forgotten once it's over.** Cora and Dev are
   announced to cover the 5th and 7th, and nobody for the 1st and 3rd. They get three nights to Emi
   and Finn's one, but two each if the 5th and 7th are entered first. If they covered the 1st and 3rd
   and today is the 4th, they get the 5th too, and their shares show one night, and not three. Should
   every announced night count?
7. **The same couple can cover a day's matinee and its evening,** with no warning, though they could
   only dance one. It happens with just those two performances, and no announcements.
8. **A dancer can get none of her guarantee.** With two nights, Ana and Ben promised two each and Cora
   promised one, Cora gets none. It's reported, and it's the least shortfall in total.

## 2027-01-09, of a6a693a

This looked where the review above didn't. **One bug found.**

### Bug: the couple who had the best opening night get it again, every season
```json
{
  "name": "2027",
  "dancers": [{"name": "Ana"}, {"name": "Ben"}, {"name": "Cora"}, {"name": "Dev"}],
  "ballets": [{"name": "Giselle", "roles": [{"name": "Giselle"}, {"name": "Albrecht"}]}],
  "pairings": [
    {"ballet": "Giselle", "dancers": ["Ana", "Ben"]},
    {"ballet": "Giselle", "dancers": ["Cora", "Dev"]}
  ],
  "performances": [
    {"date": "2027-03-01", "ballet": "Giselle", "occasions": ["premiere", "broadcast"]},
    {"date": "2027-03-30", "ballet": "Giselle", "occasions": ["premiere"]}
  ],
  "past": [
    {"date": "2026-03-01", "dancers": ["Ana", "Ben"], "occasions": ["premiere", "broadcast"]},
    {"date": "2026-03-30", "dancers": ["Cora", "Dev"], "occasions": ["premiere"]}
  ]
}
```

**The right answer** is Cora–Dev on the 1st and Ana–Ben on the 30th. SPEC.md asks for "rotating
premieres, broadcasts and matinees by their assigned prestige", among "competing claims to opening
night". Ana and Ben had last season's opening night and its only broadcast, Cora and Dev have had
neither, and no promise or rest stands in the way.

**The program** gives Ana–Ben the 1st again, for 16 points to 10, with `is_best` true and no warning.
With each season's casts added to the next one's `past`, they got it in 12 seasons out of 12, and Cora
and Dev never had an opening night or a broadcast.

- It's the same with no broadcast, and `"prestige": 20` on the 1st. With the 20 on the 30th instead,
  the couples do take turns at it.
- It happens at a company's size too. Each season had ten performances of each ballet, and a
  `prestige` of 20 on its first premiere. With six couples and six ballets, or eight of each, or ten
  of each, one couple opened all 12 seasons. With eight couples and four ballets, or ten and five,
  two couples shared all 12. With six and eight, or seven and five, at least four couples opened.

Each of those seasons may follow the letter of README.md's aim 5, since last season's opening night
is longer ago than its other premieres. It's counted as a bug because the best night never rotates,
which is what the program is for. NOTES.md only lets last season's pair open again if the other pair
"gets a later premiere of the same prestige".

### What else was tried
- 300 drawn seasons of about 20 to 60 performances, with tight rests and two promises each. Each was
  cast, and then three times published, moved on by `today`, given an injury and recast. All 1,200
  castings were the best by the first four aims, by a separately written exact solver.
- In 200 such seasons, no change of one night's pair and no swap of two nights was fairer. Shuffling
  the entries never changed the result by the first four aims. It changed the result by the
  broadcasts' queue in 4, and by the shares in 13.
- Seasons of 150 performances that are large in other ways. 9,000 past performances, 260 promises or
  2,000 rest periods took about 2 s. 1,000 pairings took 12 s, and 4,000 took 38 s, or 64 s with a long
  past and 520 promises.
- A byte order mark, UTF-16, other ways to write dates and numbers, wide and combining letters, a
  pair entered in reverse, a dancer who leaves or recovers in mid-season, and `today` set a year too
  late and then put back.

### For the owner to decide
README.md or NOTES.md allows each of these. They're numbered on from those above.

9. **With premieres of equal prestige, one couple opens every season too.** Three couples and three
   premieres, at the default prestige, gave the same couple the first in six seasons out of six.
   Should the season's first night be taken in turn, even when it's worth no more?
10. **A gala that isn't a premiere or a broadcast is never rotated.** Three couples had three
    ordinary evenings, one with `"prestige": 50`. The same couple got it in all 12 seasons. `past`
    refuses a `prestige`, so the office can't say who had it. Should it be able to?
11. **A dancer can wait for a premiere for ever.** Only Ana–Ben dance one ballet, Gia–Ben and Cora–Dev
    dance another, and each ballet has one premiere a season. Gia had none in 12 seasons, and Cora had
    12. Should a long wait ever outweigh giving one more dancer a turn this season?
12. **A night that gets its first cast isn't pointed out.** Ana–Ben are the only pair, and the 1st and
    3rd are published while Ana has a rest period on the 3rd. Remove it, and they dance the 3rd, but the
    report says "Nothing changed in the announced casts." Should it tell the office to ring them?
13. **A matinee can outrank the same occasion in the evening.** Points are added, so a premiere or a
    broadcast is worth one more as a matinee, though a plain matinee is worth less than an evening. If
    one pair can dance only one of a day's two broadcasts, the evening goes uncast. Is that wanted?
