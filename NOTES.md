# Notes

## Rules that must always hold
These hold at any size and effort, and no recasting is exempt. README.md lists the aims.

1. In a performance that's still to come, I only appear with a partner I've rehearsed that ballet
   with, each of us in the role we rehearsed, and never inside a required rest, which includes the
   rest after a performance that's over. Neither gives way to save a performance.
2. I never understudy a performance that I already dance in.
3. If I'm called on as an understudy, I can go on without breaking rule 1.
4. My guarantee is met, or it's reported with the exact number of appearances missing.
5. No more promised appearances go missing, and no more performances go uncast, to make the rotation
   or the shares fairer.
6. No trade that keeps rule 1 would do better by the first four aims. A trade gives one performance
   to come to a pair, gives up at most one other for it, and leaves all the rest as they're cast. So
   I'm never left short, a performance is never left uncast, and my announced pair is never taken
   off, if a trade would mend that and do better.
7. A performance that's over, by being dated before `today`, is never recast. Its leads are exactly
   its `announced`, or nobody, and its sheet has no understudies.
8. Casting a season just as it was published changes no lead, unless that does better by the first
   three aims. If no lead changes, nor does any share, or any understudy or partner that's still to
   come, even if `today` has moved forward.
9. Announcing understudies never changes who leads.
10. If I'm an announced understudy, and lose a night that's still to come, that's listed.

## Other rules

### What's entered
- Names have to match exactly. Two dancers or two ballets whose names differ only in case or in
  surrounding spaces are refused.
- An announced name, of a lead or an understudy, has to be in `dancers`, even for a performance
  that's over. One dancer may be announced to cover both roles.
- A performance that's entered twice is taken for two shows on that day.

### Rest and promises
- Nobody dances two leading performances on one day, even with no rest days.
- The rest after an appearance is the longer of the dancer's own and the role's.
- One appearance counts toward every promise that it fits: an opening night counts toward both "one
  premiere" and "ten appearances". Standing by as an understudy counts toward none.
- When guarantees can't all be met, no contract outranks another, and the later aims settle who goes
  short. So two contracts may both be broken where one could be kept, and a dancer promised one
  night can get none.

### The rotation
- Occasions of equal prestige are rotated in the order premiere, broadcast, matinee.
- Giving one more dancer a turn comes before sharing the second and third turns evenly, so a
  newcomer's only partner may get several.
- Only `past` sets the order of a queue, and it isn't a debt of points. A performance of this season
  that's over moves nobody in the queue.
- A turn is worth its whole performance's prestige, in the queue for each of its occasions. So a
  past premiere that was broadcast is a turn of 16 points at both, by default.
- Each turn counts against a casting by its prestige, times the two leads' places in the whole
  company's queue for that performance, added together. A turn that's worth no points counts as half
  a point.
- When the first four aims are tied, a premiere that would give no more dancers a turn may go uncast
  in place of an evening of the same prestige.

### Understudies
- The leads are never changed to make room for an understudy.
- Standing by needs no rest, so one dancer may cover two nearby performances, and can't be counted
  on for the second after dancing the first. The sheets don't point that out.
- Who has stood by least is counted role by role, so covering both roles of a night counts twice,
  though a share shows it as one night. A tie goes to the pairing that's entered first.
- A night that's over counts for its announced understudies even if they couldn't have gone on.

### The report
- After the cast sheets, the report has the changed casts, then the newly cast performances, and
  then the changed understudies. If there are none, it says so only if some leads are announced.
- A performance that's over with no `announced` is printed, and counted, as not cast.
- Each dancer's Share is `-` if nobody has any prestige.
- The report leaves the invisible direction marks U+200E, U+200F and U+061C out of every name, and
  prints any other control character as U+FFFD. The marks still count when names are matched, so an
  error message spells them out.
