# Reviews

## 2027-01-09, of 4909860

**No bug found.**

### What was tried
- 6,000 drawn seasons of up to 6 performances, against a separately written program that tries every
  casting. They mixed rests, promises, past seasons, `today`, and announced leads and understudies.
  All agreed on the six aims, the understudies and the missing appearances. Each kept its casts when
  it was published and cast again, and kept its leads when its understudies weren't announced.
- The seven cases of the ticket on announced understudies.
- About 100 seasons of 100 to 144 performances, each built around a known full casting, then partly
  announced and cast again. No announced cast changed where none had to. 2,006 performances took
  31 s to cast, and 79 s to recast after an injury.
- JSON that's empty, cut short, doubled or has a repeated or unknown field; extreme dates and numbers;
  look-alike, right-to-left and control characters in names; a link, a folder and a full disk; the
  command piped into itself; and the library from another project.

### For the owner to decide
README.md or NOTES.md allows each of these, but each could hurt someone. Unless it says otherwise,
the pairs are Ana–Ben, Cora–Dev and Emi–Finn, and the evenings are announced for Ana–Ben.

1. **An understudy can lose a night without anyone being told.** The 1st has the understudies
   `["Cora", "Dev"]`, and Dev has a rest period that day. Emi and Finn cover it, so Cora is off too,
   and the report says "Nothing changed in the announced casts." Should it list such changes?
2. **Setting `today` alone can change an understudy's partner.** The pairs are Ana–Ben, Cora–Dev and
   Cora–Finn. Publish the 1st and 3rd, and the 3rd has Cora with Finn. Set `today` to the 2nd, and it
   has Cora with Dev, who had no reason to keep that evening free. Should partners stay too?
3. **One day off can change every cast.** Ana–Ben and Cora–Dev are the only pairs, have one rest day
   each, and are announced in turn for 120 days. Give Ana a rest period on the 61st, which is hers.
   All 120 casts change, where leaving that night uncast would change one. Is there a limit to what
   saving a performance is worth?
4. **When rests leave no room, promises that could be kept often aren't.** Twenty seasons had 120
   daily performances, six couples with five rest days and three days off each, some mixed pairs, and
   a known casting that keeps every promise. Eleven got a night uncast and two appearances missing,
   and three still did at `--effort 400`. The report warns of it, but `--publish` doesn't. Casting
   those eleven again, just as published, found the missing night in nine, by changing 6 to 109
   announced casts. Should the first search go on for longer when there's a shortfall?
5. **A dancer can go without a premiere needlessly, with no warning.** Twelve seasons of 100
   performances had every appearance promised (`make_season(seed, 10, 10, 10, 0)` in test/large.py,
   seeds 0 to 11). In eight, `--effort 400` gave one or two more dancers a premiere than the default
   did, at no other cost in the first four aims. Should the report say when it may not be the fairest?
6. **Standing by is shared by the order of the file, and forgotten once it's over.** Cora and Dev are
   announced to cover the 5th and 7th, and nobody for the 1st and 3rd. They get three nights to Emi
   and Finn's one, but two each if the 5th and 7th are entered first. If they covered the 1st and 3rd
   and today is the 4th, they get the 5th too, and their shares show one night, and not three. Should
   every announced night count?
7. **The same couple can cover a day's matinee and its evening,** with no warning, though they could
   only dance one. It happens with just those two performances, and no announcements.
8. **A dancer can get none of her guarantee.** With two nights, Ana and Ben promised two each and Cora
   promised one, Cora gets none. It's reported, and it's the least shortfall in total.
