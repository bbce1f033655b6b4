# Notes

## Open questions
- Should the best night go strictly to the front of its queue? Places are weighed over all of an
  occasion's nights, so in a larger company the order can slip. With six couples and six premieres,
  the first worth 20, two couples opened twice before the last had opened once.
- Should an entry of `understudy_changes` name the new understudy's partner too? Its `understudy` is
  just a name, as its `announced` is, and the partner is on the cast sheet.

## Rules that must always hold
Rules 1, 2 and 7 to 10 bind only the performances that are still to come, and no recasting is
exempt from any rule.

1. I only appear with a partner I've rehearsed that ballet with, each of us in the role we rehearsed.
2. I never appear inside a required rest period, which includes the rest after a performance that's
   over.
3. I never understudy a performance that I already dance in.
4. My guarantee is met, or it's reported with the exact number of appearances missing.
5. My guarantee is never given up to make someone's share fairer.
6. If I'm called on as an understudy, I can go on without breaking rule 1 or rule 2.
7. A performance is never left uncast if a rehearsed pair could dance it, with no more promised
   appearances missing, by giving up nothing or only one performance of less prestige.
8. No performance is left uncast to make the rotation or the shares look fairer.
9. Nobody loses rest, or dances with an unrehearsed partner, to save a performance.
10. I'm never left short if handing one performance to me and a partner, and giving up at most one
    other for it, would leave fewer promised appearances missing in all.
11. A performance that's over, by being dated before `today`, is never recast. Its leads are exactly
    its `announced`, or nobody, and its sheet has no understudies.
12. At any size and effort, my announced pair is never taken off if putting us back, with all else
    as cast, would keep rules 1 and 2 and be no worse by the first three aims.
13. Casting a season just as it was published changes nothing, unless that does better by the first
    three aims.
14. Announcing understudies never changes who leads.
15. If a season is cast just as it was published, and its leads stay the same, so do all its
    understudies, and the partners who are named with them.
16. If each occasion's past turns are all worth the same, that worth has no effect on the leads. Only
    the turns' dates set the queue.
17. If I'm an announced understudy, and lose a night that's still to come, that's listed.
18. If only `today` moves forward in a published season, and no lead changes, nor does any share, or
    any understudy or partner that's still to come.

In rules 7 and 10, all the other performances stay as they're cast. The search looks for longer
rearrangements too, but in a large season it may miss one.

## Other rules
- A performance may go uncast, even a premiere, where that leaves fewer promised appearances missing,
  even for a promise of one matinee. Its cast sheet then says that nobody is cast.
- When the first three aims are tied, the announced casts, the rotation and then the shares decide
  which performance goes uncast. So a premiere that would give no more dancers a turn may give way
  to an evening of the same prestige. That doesn't break rule 8.
- When guarantees can't all be met, no contract outranks another. The fewest appearances go missing
  in total, which is what rule 5 protects, and the later aims settle who misses them. So two
  contracts may both be broken where one could be kept, and a dancer promised one night can get none.
- A large season's shortfall might be avoidable with more effort. The report warns of that, and the
  search doesn't go on for longer by itself.
- One appearance counts toward every promise that it fits: an opening night counts toward both "one
  premiere" and "ten appearances".
- Rotating means taking turns. Past seasons set the order of a queue, and aren't a debt of points.
- Each turn counts against a casting by its prestige, times the two leads' places in the whole
  company's queue for that performance, added together. A turn that's worth no points counts as half
  a point.
- A turn is worth its whole performance's prestige, in the queue for each of its occasions. So a
  past premiere that was broadcast is a turn of 16 points at both, by default.
- Only prestige makes one turn better than another. So last season's pair may open this season too,
  if the pair who waited gets a later premiere of the same prestige.
- Giving one more dancer a turn comes before sharing the second and third turns evenly, so a
  newcomer's only partner may get several.
- Names have to match exactly. Two dancers or two ballets whose names differ only in case or in
  surrounding spaces are refused, as is a pairing or a promise that's entered twice.
- A performance that's entered twice is taken for two shows on that day.
- A past performance has to be dated before the season's first.
- Nobody dances two leading performances on one day, even with no rest days.
- Rest follows an appearance, and is the longer of the dancer's own and the role's. It carries over
  from past performances.
- Standing by as an understudy doesn't count toward a promise.
- Occasions of equal prestige are rotated in the order premiere, broadcast, matinee.
- Each understudy is judged against the leads as printed. Standing by needs no rest, so one dancer
  may cover two nearby performances, even a day's matinee and its evening, and can't be counted on
  for the second after dancing the first. The sheets don't point that out.
- A role's announced understudy is its first choice, even on a night whose leads were recast. Next
  is someone who can partner the other lead, and then the one who, together with their partner, has
  stood by least. Those two preferences also choose an announced understudy's partner. A tie goes to
  the pairing that's entered first. The leads are never changed to make room for an understudy, so a
  role may have none.
- Rules 3, 6 and 11 outrank an announcement. An announced understudy who now leads that night, or
  couldn't go on with any rehearsed partner, is passed over as if the role had no announcement.
- `understudy_changes` is only about those who were announced. A role that had no announced
  understudy and gains one isn't listed, and nor is a change of an understudy's partner alone.
- Who has stood by least is counted role by role, over the performances that are entered earlier in
  the season, including those that are over. An announced understudy's nights count in just that
  way, so a later one doesn't spare them an earlier night.
- A night that's over counts for its announced understudies even if they couldn't have gone on.
- An announced name, of a lead or an understudy, has to be in `dancers`, even for a performance
  that's over. One dancer can't be announced to lead in both roles, but may be to cover both.
- A performance that's over counts toward promises, this season's turns and the shares. It doesn't
  move anyone in the queue, which only `past` sets.
- After the first three aims, and before the rotation, as few announced roles change as possible. A
  role is changed if someone else, or nobody, dances it, so a pair who swap roles change both.
- Where either of two announced casts could give way, with as many roles changed, the rotation and
  then the shares decide which.
- A change's reason is the first that applies of `unrehearsed`, `rest` and `rearranged`. The rest
  between two performances that are both still to come counts as `rearranged`.
- Publishing sets each performance's `announced` to its leads, or leaves it out if it's uncast. It
  sets `announced_understudies` to those on its sheet, with null for a role that has none, or leaves
  it out if neither has one. A performance that's over keeps them as entered.
- After the cast sheets, the report has the changed casts, then the newly cast performances, and
  then the changed understudies. If there are none, it says so only if some leads are announced.
- When the search didn't finish, the report warns that more effort might do better beside any
  changed cast, as it does beside a shortfall.
- The report leaves the invisible direction marks U+200E, U+200F and U+061C out of every name, and
  prints any other control character as U+FFFD. The marks still count when names are matched.
- A performance that's over with no `announced` is printed, and counted, as not cast.
