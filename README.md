# Sharing out leading roles

A library, with a small command, that divides a ballet season's leading performances among rehearsed
pairs. It gives a cast sheet with understudies for each performance, each dancer's share, and any
promise that's left unmet.

## The command

    stet build
    tmp/main examples/spring.json              # prints what's in examples/spring.txt
    tmp/main examples/spring.json --json       # the same casting, for other programs
    tmp/main - --effort 200 < examples/spring.json

It exits with 0 when it prints a casting, even one with unmet promises. It exits with 1 for mistakes
in the season, 2 for a wrong option or a file that can't be read, and 3 if output was lost.

## The library

```stet
import ./src/casting { cast }
import ./src/season { Season }

const spring: [u8] = embed "examples/spring.json"

fn main() {
  season = Season.from_json(spring)  // Or build a Season yourself.
  casting = cast(season)             // This fails with InvalidSeason, which lists the mistakes.
  for outcome in casting.promises {
    Console.print("{outcome.promise.dancer} is short by {outcome.missing}")
  }
}
```

`report.describe(season, casting)` gives the text that the command prints.

## What the office enters

[examples/spring.json](examples/spring.json) has most of these. The fields in brackets are optional.

| Field | Holds |
|-|-|
| `name` | The season's name. |
| `dancers` | `name`, [`rest_days`] off after each appearance, and [`rest_periods`], each `from` one date `to` another, inclusive. |
| `ballets` | `name` and two `roles`, each with a `name` and the [`rest_days`] that follow it. |
| `pairings` | A `ballet` and two `dancers` who have rehearsed it, in the order of its roles. |
| `performances` | `date`, `ballet`, [`occasions`] (any of `premiere`, `broadcast` and `matinee`), and a [`prestige`] that replaces the sum of its occasions'. |
| [`prestige`] | Points for a `premiere` (10), a `broadcast` (6), a `matinee` (1) and an `ordinary` evening (2), as whole numbers below 2³². |
| [`promises`] | `dancer`, `appearances`, and the [`ballet`] or [`occasion`] that they have to be in. |
| [`past`] | Earlier performances: `date`, two `dancers`, [`occasions`], and the [`ballet`] if it's one of `ballets`. |
| [`former_dancers`] | Names in `past` of people who have left. |

## How dates are awarded

Each aim outweighs all those below it.

1. Leave as few promised appearances missing as possible.
2. Leave as few performances uncast as possible.
3. Leave the least total prestige uncast, by the figures on the cast sheets.
4. Rotate each occasion, starting with the most prestigious. Turns are spread over as many dancers
   as possible, and the best go to those who have waited longest since their last one.
5. Even out the season's total prestige.

A season of up to about 15 performances is usually searched in full, and `is_best` says when no
casting is better by the five aims. A larger one gets the best casting that a local search finds,
which takes about 4 seconds for 150 performances and 45 for 2,000. **That may miss an appearance that
another casting would give,** mostly when rests leave no room at all, or leave more prestige uncast.
The report warns of this beside any shortfall, and `--effort` (50 by default) searches for longer.
The same input always gives the same casting.

At any size and effort, a performance is never left uncast if a rehearsed pair could dance it, with
no more promised appearances missing, by giving up nothing or only one performance of less prestige.

## What's proved, checked and tested

**Proved,** for every casting that `cast` returns:
- Each performance has a cast sheet.
- Each promise is met, or is reported with the exact number of appearances missing from those sheets.
- Nobody understudies a performance that they dance in. An understudy has rehearsed with the partner
  who's named, and neither would lose any rest by going on. A role has no understudy only if no
  rehearsed pair could go on.

**Checked on every call:** the leads have rehearsed that ballet together in those roles, and neither
is in a rest period or resting after another appearance. The check is proved to match those rules.
The search isn't proved, and if it ever broke one, `cast` would panic and return nothing.

**Only tested:** that the casting is a good one by the five aims, the rule above on when a performance
is never left uncast, that `is_best` is right, the shares, finding mistakes in a season, reading JSON
and printing. Small seasons are compared with a plain model that tries every casting. In long, crowded
ones, it tries every way to save an uncast performance by giving up at most one other. test/large.py
does that for 1,530 performances, and casts seasons of up to 1,020 whose least shortfall is known.
