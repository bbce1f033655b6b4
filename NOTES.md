# Notes

## Open questions
- **May a performance go uncast so that a guarantee is met?** SPEC.md says "guarantees first", so it
  may, when no other casting meets as much. The cast sheet then says that nobody is cast.
- **Whose guarantee gives way when they can't all be met?** No contract outranks another. The fewest
  appearances go missing in total, and the rotation settles who misses them.
- **Does one appearance count toward several promises?** It does: an opening night counts toward
  both "one premiere" and "ten appearances".
- **What does "rotating" mean?** It's read as taking turns: past seasons set the order of a queue,
  and aren't a debt of points. Otherwise a newcomer would get every good night for years.

## Rules that must always hold
1. I only appear with a partner I've rehearsed that ballet with, each of us in the role we rehearsed.
2. I never appear inside a required rest period.
3. I never understudy a performance that I already dance in.
4. My guarantee is met, or it's reported with the exact number of appearances missing.
5. My guarantee is never given up to make someone's share fairer.
6. If I'm called on as an understudy, I can go on without breaking rule 1 or rule 2.

## Other rules
- Names have to match exactly. Two dancers or two ballets whose names differ only in case or in
  surrounding spaces are refused, as is a pairing or a promise that's entered twice.
- A past performance has to be dated before the season's first.
- Nobody dances two leading performances on one day, even with no rest days.
- Rest follows an appearance, and is the longer of the dancer's own and the role's. It carries over
  from past performances.
- Standing by as an understudy doesn't count toward a promise.
- Occasions of equal prestige are rotated in the order premiere, broadcast, matinee.
- Each understudy is judged against the leads as printed. Standing by needs no rest, so one dancer
  may cover two nearby performances, and can't be counted on for the second after dancing the first.
- An understudy who can partner the other lead is preferred, and then whoever has stood by least.
  The leads are never changed to make room for an understudy, so a role may have none.
