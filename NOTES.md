# Notes

## Open questions
- **Does "giving up nothing or only one performance" allow other performances to change hands?** In
  rule 7 it's read as leaving all the others as they're cast. The search looks for longer
  rearrangements too, but in a large season it may miss one.
- **Which performance goes uncast when the first three aims are tied?** The rotation and then the
  shares decide, as the aims say. So a premiere that would give no more dancers a turn may give way
  to an evening of the same prestige. That isn't read as breaking rule 8, since as many performances
  and as much prestige are cast. The alternative is that an occasion always wins such a tie.
- **Does rule 5 protect each guarantee, or their total?** It's read as the total of missing
  appearances. When not all can be met, the rotation and the shares decide who goes short, so one
  dancer's guarantee may give way to another's on grounds of fairness. With two nights, and two
  ballerinas each promised both, both contracts are broken where one could be kept. And a dancer
  promised one night can get none, if every night keeps two promises of another couple's. The
  alternative is to break as few contracts as possible.
- **May one dancer cover two performances that they couldn't both dance?** Standing by needs no
  rest, so one couple may cover a day's matinee and its evening, and the sheets don't point that
  out. The alternative leaves more roles with no understudy.
- **May a premiere go uncast to keep a promise?** It does, as guarantees come first, even for a
  promise of one matinee. The alternative is to cast it, and report the promise as unmet.
- **Does it matter who gets the earlier of two equal turns?** Only prestige makes one turn better, so
  last season's pair may open this season too, if the pair who waited gets a later premiere. Giving
  the first a higher `prestige` settles it.
- **Is it enough to warn that a large season's shortfall might be avoidable?** When rests leave no
  room at all, the default effort can leave a night uncast and promises short, where more effort
  keeps them all. The alternative is to search for longer whenever there's a shortfall.

## Rules that must always hold
1. I only appear with a partner I've rehearsed that ballet with, each of us in the role we rehearsed.
2. I never appear inside a required rest period.
3. I never understudy a performance that I already dance in.
4. My guarantee is met, or it's reported with the exact number of appearances missing.
5. My guarantee is never given up to make someone's share fairer.
6. If I'm called on as an understudy, I can go on without breaking rule 1 or rule 2.
7. A performance is never left uncast if a rehearsed pair could dance it, with no more promised
   appearances missing, by giving up nothing or only one performance of less prestige.
8. No performance is left uncast to make the rotation or the shares look fairer.
9. Nobody loses rest, or dances with an unrehearsed partner, to save a performance.
10. I'm never left short if handing one performance to me and a partner, and giving up at most one
    other for it, would leave fewer promised appearances missing in all.

## Other rules
- A performance may go uncast, even a premiere, where that leaves fewer promised appearances missing.
  Its cast sheet then says that nobody is cast.
- When guarantees can't all be met, no contract outranks another. The fewest appearances go missing
  in total, and the later aims settle who misses them.
- One appearance counts toward every promise that it fits: an opening night counts toward both "one
  premiere" and "ten appearances".
- Rotating means taking turns. Past seasons set the order of a queue, and aren't a debt of points.
- Each turn counts against a casting by its prestige, times the two leads' places in the whole
  company's queue, added together. A turn that's worth no points counts as half a point.
- Giving one more dancer a turn comes before sharing the second and third turns evenly, so a
  newcomer's only partner may get several.
- Names have to match exactly. Two dancers or two ballets whose names differ only in case or in
  surrounding spaces are refused, as is a pairing or a promise that's entered twice.
- A performance that's entered twice is taken for two shows on that day.
- A past performance has to be dated before the season's first.
- Nobody dances two leading performances on one day, even with no rest days.
- Rest follows an appearance, and is the longer of the dancer's own and the role's. It carries over
  from past performances.
- Standing by as an understudy doesn't count toward a promise.
- Occasions of equal prestige are rotated in the order premiere, broadcast, matinee.
- Each understudy is judged against the leads as printed. Standing by needs no rest, so one dancer
  may cover two nearby performances, and can't be counted on for the second after dancing the first.
- An understudy who can partner the other lead is preferred, and then the one who, together with
  their partner, has stood by least. The leads are never changed to make room for an understudy, so
  a role may have none.
