# Sharing out leading roles

A library, with a small command, that divides a ballet season's leading performances among rehearsed
pairs. It gives a cast sheet with understudies for each performance, each dancer's share, and any
promise that's left unmet.

## The command

    stet build
    tmp/main examples/spring.json              # prints what's in examples/spring.txt
    tmp/main examples/spring.json --json       # the same casting, for other programs
    tmp/main - --effort 200 < examples/spring.json

It exits with 0 when it prints a casting, even one with unmet promises. It exits with 1 for mistakes
in the season, 2 for a wrong option or a file that can't be read, and 3 if output was lost.

## The library

Add it to your own project with `stet add THIS_FOLDER/src ballet/casting`.

```stet
import ballet/casting { cast }
import ballet/casting/season { Season }

const spring: [u8] = embed "spring.json"

fn main() {
  season = Season.from_json(spring)  // Or build a Season yourself.
  casting = cast(season)             // This fails with InvalidSeason, which lists the mistakes.
  for outcome in casting.promises {
    Console.print("{outcome.promise.dancer} is short by {outcome.missing}")
  }
}
```

In ballet/casting/report, `describe(season, casting)` gives the text that the command prints.
[test/caller.sh](test/caller.sh) has a longer example.

## What the office enters

[examples/spring.json](examples/spring.json) has most of these. The fields in brackets are optional.

| Field | Holds |
|-|-|
| `name` | The season's name. |
| `dancers` | `name`, [`rest_days`] off after each appearance, and [`rest_periods`], each `from` one date `to` another, inclusive. |
| `ballets` | `name` and two `roles`, each with a `name` and the [`rest_days`] that follow it. |
| `pairings` | A `ballet` and two `dancers` who have rehearsed it, in the order of its roles. |
| `performances` | `date`, `ballet`, [`occasions`] (any of `premiere`, `broadcast` and `matinee`), and a [`prestige`] that replaces the sum of its occasions'. |
| [`prestige`] | Points for a `premiere` (10), a `broadcast` (6), a `matinee` (1) and an `ordinary` evening (2), as whole numbers below 2³². |
| [`promises`] | `dancer`, `appearances`, and the [`ballet`] or [`occasion`] that they have to be in. |
| [`past`] | Earlier performances: `date`, two `dancers`, [`occasions`], and the [`ballet`] if it's one of `ballets`. |
| [`former_dancers`] | Names in `past` of people who have left. |

## How dates are awarded

Each aim outweighs all those below it.

1. Leave as few promised appearances missing as possible.
2. Leave as few performances uncast as possible.
3. Leave the least total prestige uncast, by the figures on the cast sheets.
4. Rotate each occasion, starting with the most prestigious. Turns are spread over as many dancers
   as possible, and the best go to those who have waited longest since their last one.
5. Even out the season's total prestige.

A season of up to a dozen performances is usually searched in full, and `is_best` says when no
casting is better by the five aims. A larger one gets the best casting that a local search finds,
which takes about 4 seconds for 150 performances and 45 for 2,000. **That may miss an appearance that
another casting would give,** mostly when rests leave no room at all, or leave more prestige uncast.
The report warns of this beside any shortfall, but not when the rotation or the shares could have
been fairer. `--effort` (50 by default) searches for longer. The same input always gives the same
casting.

At any size and effort, no *trade* would do better by the first three aims. A trade gives one
performance to a rehearsed pair, leaves at most one other uncast for it, and changes nothing else. So
a performance is never left uncast if a pair could dance it, with no more promised appearances
missing, by giving up nothing or only one performance of less prestige. Nor is a dancer left short
when handing over one performance would leave fewer appearances missing in all.

## What's proved and what's tested

**Proved** of `cast`, for every season and effort (the claims are in src/casting.stet):
- It refuses a season just when that uses a name that it doesn't declare, repeats a dancer, ballet,
  pairing, promise or one performance's occasion, has a dancer in both roles, or has a past
  performance that isn't before the season. It takes the unicode library's word on which names look
  the same.
- Otherwise it finishes, with a cast sheet for each performance. It can't panic, except in the
  functions that add up totals, which only hundreds of millions of performances could overflow, or
  by running out of stack in the exhaustive search. Memory and time aren't covered.
- The leads have rehearsed that ballet together in those roles, and neither is in a rest period or
  resting after another appearance, even one of last season's.
- Each promise is met, or is reported with the exact number of appearances missing from those sheets.
- Nobody understudies a performance that they dance in. Calling on any one understudy, with the
  partner who's named, keeps the rules on partners and rest. Calling on a second may not, since one
  dancer may cover two performances on the same day. A role has no understudy only if no rehearsed
  pair could go on, with the other performances as they're cast.
- Each dancer's counts and prestige are what the sheets give.
- No trade would do better by the first three aims.
- When `is_best` is true, no casting at all is better by the first three aims.
- Rotating and evening out never make the first three aims worse than they were in the search's own
  first draft. That doesn't say how good the draft is: in a large season, a longer rearrangement than
  a trade may still keep more promises.

Those aims count the missing appearances of all dancers together. When promises conflict, nothing is
proved about whose goes short.

For sheets that someone has changed by hand, `rules.keeps_the_rules` is proved to say whether their
leads keep the rules on partners and rest. It doesn't look at understudies or promises, or notice a
sheet that's left out, and a change by hand doesn't update the understudies, shares or outcomes.

**Only tested:**
- The rotation and the evenness (aims 4 and 5), and that `is_best` is right about them and is true
  for a small season. Drawn seasons of up to 12 performances are compared with a plain model that
  tries every casting.
- How near a large season comes to the best. test/large.py casts seasons of up to 1,020 performances
  whose least shortfall is known, and checks a crowded one of 1,530 for needlessly uncast nights.
- Which understudy is preferred, and which mistakes are listed when a season is refused.
- Use from another project.
- Reading and writing JSON, the command, and the printed report with its percentages. Each drawn
  season's report is compared with its casting, cell by cell.
