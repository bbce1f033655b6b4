# Sharing out leading roles

This program helps a ballet company's artistic office divide a season's leading performances among
rehearsed pairs. It keeps the dancers' contractual promises first, and then takes turns at the best
nights. It gives a cast sheet with understudies for each performance, each dancer's share, and any
promise that's left unmet. In mid-season it recasts around what's been danced and announced. You can
run it as a command, or call it as a Stet library.

## A first season

Run this in the project's folder.

```sh
stet build
tmp/main - <<'END'
{
  "name": "A week of Giselle",
  "dancers": [{"name": "Ana"}, {"name": "Ben"}, {"name": "Cora"}, {"name": "Dev"}],
  "ballets": [{"name": "Giselle", "roles": [{"name": "Giselle"}, {"name": "Albrecht"}]}],
  "pairings": [
    {"ballet": "Giselle", "dancers": ["Ana", "Ben"]},
    {"ballet": "Giselle", "dancers": ["Cora", "Dev"]}
  ],
  "performances": [
    {"date": "2027-03-01", "ballet": "Giselle", "occasions": ["premiere"]},
    {"date": "2027-03-05", "ballet": "Giselle"}
  ],
  "promises": [{"dancer": "Ana", "appearances": 1}],
  "past": [{"date": "2026-03-01", "dancers": ["Ana", "Ben"], "occasions": ["premiere"]}]
}
END
```

Ana and Ben had last year's premiere, so Cora and Dev get this one, and Ana's promise is kept on the
5th.

```text
A week of Giselle

Mon 2027-03-01  Giselle (premiere, prestige 10)
  Giselle   Cora  understudy Ana, with Ben
  Albrecht  Dev   understudy Ben, with Ana

Fri 2027-03-05  Giselle (prestige 2)
  Giselle   Ana  understudy Cora, with Dev
  Albrecht  Ben  understudy Dev, with Cora

Dancer  Dances  Premieres  Broadcasts  Matinees  Understudies  Prestige  Share
Ana          1          0           0         0             1         2   8.3%
Ben          1          0           0         0             1         2   8.3%
Cora         1          1           0         0             1        10  41.7%
Dev          1          1           0         0             1        10  41.7%

Every promise is met.
```

The rules on partners and rest, and the count of missing appearances, are proved for every season.
How fair the casting is, and the printed report, are only tested.
[The last section](#whats-proved-and-whats-tested) gives the details.

## The command

Give the command a season's file, or `-` for standard input.

    tmp/main examples/spring.json               # prints what's in examples/spring.txt
    tmp/main examples/spring.json --json        # prints the same casting, for other programs
    tmp/main examples/spring.json --publish     # prints the season, with those casts announced
    tmp/main examples/spring.json --effort 200  # searches for longer

It exits with 0 when it prints a casting, even one with unmet promises. It exits with 1 for mistakes
in the season, 2 for a wrong option (such as `--publish` with `--json`) or a file that can't be
read, and 3 if output was lost.

## The library

Start in this project's folder. These commands make a new project beside it, and give that the
library and a sample season.

```sh
library=$PWD
stet new ../office tool empty
cd ../office
stet add "$library/src" ballet/casting
cp "$library/examples/spring.json" src/

cat > src/main.stet <<'END'
import ballet/casting { cast }
import ballet/casting/season { Season }

const spring: [u8] = embed "spring.json"

fn main() {
  season = Season.from_json(spring)  // Or build a Season yourself.
  casting = cast(season)             // This can fail with InvalidSeason, which lists the mistakes.
  for outcome in casting.promises {
    if outcome.missing > 0 {
      Console.print("{outcome.promise.dancer} is short by {outcome.missing}")
    }
  }
}
END

stet run src/main.stet
```

Cora was promised all three performances of Manon, but has a rest period during one of them.

```text
Cora Lindqvist is short by 1
```

In ballet/casting/report, `describe(season, casting)` gives the text that the command prints.
`publish(season, casting)`, beside `cast`, gives the published Season, and its `to_json()` writes
it. [test/caller.sh](test/caller.sh) has a longer example.

To count a dancer's nights as an understudy, read their share. A sheet's `is_understudied_by` is
false once its performance is over, though that night still counts.

## What the office enters

A season is a JSON object with these fields, and those in brackets are optional.
[examples/spring.json](examples/spring.json) has most of them.

| Field | Holds |
|-|-|
| `name` | The season's name. |
| `dancers` | `name`, [`rest_days`] off after each appearance, and [`rest_periods`], each `from` one date `to` another, inclusive. |
| `ballets` | `name` and two `roles`, each with a `name` and the [`rest_days`] that follow it. |
| `pairings` | A `ballet` and two `dancers` who have rehearsed it, in the order of its roles. |
| `performances` | `date`, `ballet`, [`occasions`] (any of `premiere`, `broadcast` and `matinee`), a [`prestige`] that replaces the sum of its occasions', the two dancers who are [`announced`], and two [`announced_understudies`], each a name or null. Both are in the order of the roles. |
| [`prestige`] | Points for a `premiere` (10), a `broadcast` (6), a `matinee` (1) and an `ordinary` evening (2), as whole numbers below 2³². |
| [`promises`] | `dancer`, `appearances`, and the [`ballet`] or [`occasion`] that they have to be in. |
| [`past`] | Earlier performances: `date`, two `dancers`, [`occasions`], a [`prestige`] that replaces what its occasions are worth this season, and the [`ballet`] if it's one of `ballets`. |
| [`former_dancers`] | Names in `past` of people who have left. |
| [`today`] | The performances before this date are over. |

## How dates are awarded

Dancers only appear with partners they've rehearsed with, and never when they have to rest. Within
those rules there are six aims, and each outweighs all those below it. So even a premiere may go
uncast to keep a promise of one matinee.

1. Leave as few promised appearances missing as possible.
2. Leave as few performances uncast as possible.
3. Leave the least total prestige uncast, by the figures on the cast sheets.
4. Change as few announced roles as possible. A role is changed if someone else, or nobody, dances
   it.
5. Rotate each occasion, starting with the most prestigious. Turns are spread over as many dancers
   as possible, and the best go to those who have waited longest.
6. Even out the season's total prestige.

In the queue for a performance, a dancer has waited since their last turn of that occasion in `past`
that was worth at least as much. Those with no such turn are at the front, and ties go by their last
turn of any worth. So if an occasion's past turns are all worth the same, only their dates matter.
The rotation has these limits:
- A past `prestige` has to be on this season's scale.
- An opening night is only taken in turn if it's worth more than the other premieres.
- A night with no occasion isn't rotated, whatever its `prestige`.
- The queues for all of an occasion's nights are weighed together, so the best night doesn't always
  go to the very front of its own.

A season of up to a dozen performances is usually searched in full, and `is_best` says when no
casting is better by the six aims. A larger one gets the best casting that a local search finds,
which takes about 4 seconds for 150 performances and 45 for 2,000. **That may miss an appearance
that another casting would give,** mostly when rests leave no room at all, leave more prestige
uncast, or change more roles than it has to. The report warns of this beside any shortfall or
changed cast, but not when the rotation or the shares could have been fairer. `--effort` (50 by
default) searches for longer, and a recasting can take up to three times as long. The same input
always gives the same casting.

At any size and effort, no *trade* would do better by the first four aims. A trade gives one
performance to a rehearsed pair, leaves at most one other uncast for it, and changes nothing else.
Both have to be still to come. So such a performance is never left uncast if a pair could dance it,
with no more promised appearances missing, by giving up nothing or only one performance of less
prestige. Nor is a dancer left short when handing over one performance would leave fewer appearances
missing in all.

## Recasting in mid-season

1. Save what `--publish` prints, in a new file. Each performance's `announced` is then its leads,
   and its `announced_understudies` are those on its sheet, with null for a role that has none.
   Either is left out if it would name nobody. A performance that's over keeps its
   `announced_understudies` as entered.
2. When someone is hurt, add their rest period to that file, and set `today`. If someone else went
   on in a performance that's over, correct its `announced`.
3. Cast it, and ring the dancers whose nights changed. Then publish it again, with the same effort.

A performance that's over keeps its `announced` as its leads, whatever rules they broke, or stays
uncast if it has none. It counts toward promises, turns and shares, and the usual rest follows it.
Its sheet has no understudies, and is printed as "danced". It still counts for its announced
understudies, in the shares and in who has stood by least, unless they led it or it was uncast.

The casting's `changes` has an entry for each announced cast that changed, in the season's order,
and the report lists them by date. Each has the `performance`, the `announced` pair, the new `leads`
(null if it's uncast), and the first `reason` that applies:

| Reason | Means |
|-|-|
| `unrehearsed` | The announced pair isn't among that ballet's pairings. |
| `rest` | One of them is in a rest period, or resting after a performance that's over or in `past`. |
| `rearranged` | Anything else, such as keeping a guarantee, saving another performance, or resting between two that are still to come. |

If any performance has `announced`, `newly_cast` has each one that has none but now has leads, in
the season's order. Each entry has the `performance` and its `leads`, and the report lists them by
date.

An announced understudy is the first choice for that role, even on a night whose leads were recast.
They're only passed over if they now lead that night, or couldn't go on with any rehearsed partner
within the rules on rest. Their partner, and any other understudy, is chosen as usual: first so that
the other lead keeps the night, and then by who has stood by least.

`understudy_changes` has an entry for each role of a performance still to come whose announced
understudy isn't the one on its sheet, in the season's order and then the roles'. Each has the
`performance`, the `role`'s name, the `announced` dancer and the new `understudy`'s name, or null.
It names no partner, so a change of partner alone isn't listed. The report lists the entries by
date, even if no leads are announced.

All three lists are always in the JSON, and the report only says that nothing changed when all three
are empty.

## What's proved and what's tested

`stet prove --thorough` checks the proofs, and `stet test --thorough --scripts` runs the tests.

### Proved

These hold of `cast`, for every season and effort. Its claims are in src/casting.stet, and most of
their terms are defined in src/rules.stet, src/aims.stet, src/changes.stet and
src/understudy_rules.stet.
- It refuses a season just when the season uses a name that it doesn't declare, repeats a dancer,
  ballet, pairing, promise or one performance's occasion, has a dancer leading in both roles, or has
  a past performance that isn't before the season. It takes the unicode library's word on which
  names look the same.
- Otherwise it finishes, with a cast sheet for each performance. It can only crash by overflowing a
  total, which would take hundreds of millions of performances, or by running out of stack or
  memory. How long it takes isn't proved.
- A performance that's over has exactly its announced leads, or none, and no understudies on its
  sheet.
- The leads of any other have rehearsed that ballet together in those roles, and neither is in a
  rest period or resting after another appearance, even one that's over or last season's.
- Each promise is met, or is reported with the exact number of appearances missing.
- Each dancer's counts and prestige are what the sheets give. A performance that's over counts for
  its announced understudies, unless they led it or it was uncast.
- `changes` has each performance whose announced leads changed, and no other, with the right reason.
- If any cast is announced, `newly_cast` has each performance that has leads but no `announced`, and
  no other. Otherwise it's empty.
- `understudy_changes` has each announced understudy who loses a role that's still to come, and no
  other, with whoever now has it. Their order is only tested.

These hold of the understudies that it chooses.
- Nobody understudies a performance that they dance in.
- Calling on any one understudy, with the partner who's named, keeps the rules on partners and rest.
  Calling on a second may not, since one dancer may cover two performances on the same day.
- A role to come has no understudy only if nobody else, apart from the other lead, could go on in it
  with a rehearsed partner, and with the other performances as they're cast.
- An announced understudy keeps the night if they aren't leading in it, and have a rehearsed partner
  with whom they could go on. Their partner may change.
- After the announcement, the choice goes to a pair that keeps the other lead, and then to the pair
  that has stood by least. That counts only the performances that are entered earlier in the season,
  whatever their dates. Those that are over count for the same dancers as in the shares.

These say how well it meets the aims.
- When `is_best` is true, no casting at all is better by the first four aims.
- No trade would do better by the first four aims. So an announced pair is only taken off if putting
  them back, with all else as cast, would break a rule or do worse by the first three.
- If the announced leads all keep the rules, every performance is cast just as announced, unless the
  casting is better by the first three aims. This says nothing once an injury rules out an announced
  pair, or a performance with no `announced` gets cast.
- The search first drafts a casting by the first four aims. Rotating and evening out never leave it
  worse by those aims.

When `is_best` is false, a longer rearrangement than a trade may still keep more promises, cast more
performances or change fewer roles. And the aims count the missing appearances of all dancers
together, so when promises conflict, nothing is proved about whose goes short.

These hold of `publish`, given a season and its own casting. The claims are in src/publishing.stet.
- It sets each `announced` and `announced_understudies` from the sheets, except that a performance
  that's over keeps its `announced_understudies`. It changes nothing else.
- The published season is never refused, and its announced leads keep the rules.
- Casting it again, with nothing edited and at any effort, changes no lead, unless that does better
  by the first three aims.
- If no lead changes, nor does any share, or any understudy or partner that's still to come. That
  holds with nothing edited, or with only `today` moved forward.

For sheets that someone has changed by hand, `rules.keeps_the_rules` is proved to say whether
their leads keep the rules on partners and rest, or are as announced if the performance is over. It
doesn't look at understudies or promises. Nor does it notice a sheet that's left out, or a
performance that has been moved in the season but not on its sheet. A change by hand doesn't update
the understudies, shares, outcomes or changes.

### Only tested

- The rotation and the evenness (aims 5 and 6) are only tested, including the turns that are over.
  So is whether `is_best` is right about them, and is true for a small season. Random seasons of up
  to 12 performances are compared with a plain model that tries every casting. Small random
  companies are carried through six seasons, to see that no couple has the best night twice running.
- Only tests show how near a large season comes to the best. test/large.py casts seasons of up to
  1,020 performances whose least shortfall is known, and checks a crowded one of 1,530 for
  needlessly uncast nights. test/recast.py recasts a season of 144 whose fewest changes are known.
  slow/recast_huge.py, which has to be run by hand, recasts one of 1,020.
- Only tests show that announcing understudies never changes who leads. Random seasons are checked
  to give the search the very same input with and without them, and large ones to get the same
  leads.
- The list of mistakes in a refused season is only tested.
- Use from another project is only tested. test/readme.py runs this page's two examples as shown.
- Reading and writing JSON, including a published season, is only tested. So are the command, and
  the printed report with its percentages. Each random season's report is compared with its casting,
  cell by cell.
