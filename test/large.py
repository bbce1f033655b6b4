#!/usr/bin/env python3
"""Casts large seasons with the built program, $PROGRAM, and checks the result by itself.

Each season is made around a hidden casting that fills every night, and its promises are what that
casting gives. So the fewest appearances that can go missing are known. A crowded season has more
performances added to that, so that some have to go uncast.
"""
import collections
import datetime
import json
import os
import random
import subprocess


def date_of(day):
    return str(datetime.date(2027, 9, 1) + datetime.timedelta(day))


def make_season(seed, couples, ballet_count, run_length, slack):
    """Each dancer is promised `slack` fewer appearances than the hidden casting gives."""
    rng = random.Random(seed)
    women = [f"Ballerina {n}" for n in range(couples)]
    men = [f"Danseur {n}" for n in range(couples)]
    dancers = {name: {"name": name, "rest_days": rng.randint(0, 2)} for name in women + men}
    ballets, pairings, performances = [], [], []
    danced = {name: [] for name in dancers}
    free_from = {name: 0 for name in dancers}
    day = 0
    for number in range(ballet_count):
        ballet = f"Ballet {number}"
        roles = [{"name": name, "rest_days": rng.randint(1, 3)} for name in ("Hers", "His")]
        ballets.append({"name": ballet, "roles": roles})
        pairs = list(zip(rng.sample(women, 5), rng.sample(men, 5)))
        pairs = sorted({*pairs, *((rng.choice(women), rng.choice(men)) for _ in range(3))})
        pairings += [{"ballet": ballet, "dancers": pair} for pair in pairs]
        for count in range(run_length):
            is_matinee = count > 0 and rng.random() < 0.2
            day += 0 if is_matinee else rng.choice([1, 1, 1, 2])
            while not (free := [pair for pair in pairs if all(free_from[n] <= day for n in pair)]):
                day += 1
            occasions = ["premiere"] * (count == 0) + ["matinee"] * is_matinee
            occasions += ["broadcast"] * (rng.random() < 0.05)
            performances.append({"date": date_of(day), "ballet": ballet, "occasions": occasions})
            for name, role in zip(rng.choice(free), roles):
                free_from[name] = day + 1 + max(role["rest_days"], dancers[name]["rest_days"])
                danced[name].append(performances[-1])

    promises = []
    for name, nights in danced.items():
        promises.append({"dancer": name, "appearances": max(len(nights) - slack, 0)})
        if any("premiere" in night["occasions"] for night in nights) and rng.random() < 0.5:
            promises.append({"dancer": name, "appearances": 1, "occasion": "premiere"})
        if nights and rng.random() < 0.5:
            ballet = rng.choice(nights)["ballet"]
            count = sum(night["ballet"] == ballet for night in nights)
            promises.append({"dancer": name, "appearances": count, "ballet": ballet})
        start = rng.randrange(day)
        period = {"from": date_of(start), "to": date_of(start + 6)}
        if not any(period["from"] <= night["date"] <= period["to"] for night in nights):
            dancers[name]["rest_periods"] = [period]

    past = [
        {
            "date": date_of(-rng.randint(30, 1500)),
            "dancers": [rng.choice(women), rng.choice(men)],
            "occasions": rng.choices([[], ["matinee"], ["premiere"], ["broadcast"]], [14, 4, 1, 1])[0],
        }
        for _ in range(3 * len(performances))
    ]
    rng.shuffle(performances)
    return {
        "name": "Large",
        "dancers": list(dancers.values()),
        "ballets": ballets,
        "pairings": pairings,
        "performances": performances,
        "promises": promises,
        "past": past,
    }


def crowd(seed, season):
    """Adds half as many performances again, on the days of the others."""
    rng = random.Random(seed)
    for night in rng.sample(season["performances"], len(season["performances"]) // 2):
        occasions = rng.choice([[], ["matinee"], ["premiere"], ["broadcast"]])
        season["performances"].append({**night, "occasions": occasions})
    return season


def run_on(season, *options):
    command = [os.environ["PROGRAM"], "-", *options]
    run = subprocess.run(command, input=json.dumps(season), stdout=subprocess.PIPE, text=True, check=True)
    return json.loads(run.stdout)


def cast(season, *options):
    return run_on(season, "--json", *options)


def check_rules(season, casting):
    dancers = {dancer["name"]: dancer for dancer in season["dancers"]}
    roles = {ballet["name"]: ballet["roles"] for ballet in season["ballets"]}
    rehearsed = {(pairing["ballet"], *pairing["dancers"]) for pairing in season["pairings"]}
    rested_by = {name: datetime.date.min for name in dancers}
    for sheet in sorted(casting["sheets"], key=lambda sheet: sheet["performance"]["date"]):
        ballet, date = sheet["performance"]["ballet"], sheet["performance"]["date"]
        if not sheet["leads"]:
            continue
        assert (ballet, *sheet["leads"]) in rehearsed, sheet
        assert not any(one and one["dancer"] in sheet["leads"] for one in sheet["understudies"])
        for name, role in zip(sheet["leads"], roles[ballet]):
            periods = dancers[name].get("rest_periods", [])
            assert not any(period["from"] <= date <= period["to"] for period in periods), sheet
            day = datetime.date.fromisoformat(date)
            assert day > rested_by[name], sheet
            rest_days = max(role["rest_days"], dancers[name]["rest_days"])
            rested_by[name] = day + datetime.timedelta(rest_days)


def expect_missing(expected, season, *options):
    casting = cast(season, *options)
    check_rules(season, casting)
    assert all(sheet["leads"] for sheet in casting["sheets"]), "a performance isn't cast"
    missing = sum(outcome["missing"] for outcome in casting["promises"])
    assert missing == expected, f"{missing} appearances are missing, and not {expected}"
    return casting


def prestige_of(night):
    points = {"premiere": 10, "broadcast": 6, "matinee": 1}
    return sum(points[occasion] for occasion in night["occasions"]) or 2


def missing_from(promise, nights):
    awarded = sum(
        promise.get("ballet") in (None, night["ballet"]) and promise.get("occasion") in (None, *night["occasions"])
        for night in nights
    )
    return max(promise["appearances"] - awarded, 0)


def expect_none_needlessly_uncast(season, *options):
    """No pair could take an uncast night by giving up at most a lesser one, at no cost in promises."""
    casting = cast(season, *options)
    check_rules(season, casting)
    dancers = {dancer["name"]: dancer for dancer in season["dancers"]}
    roles = {ballet["name"]: ballet["roles"] for ballet in season["ballets"]}

    def days_taken(night, name, role):
        day = datetime.date.fromisoformat(night["date"]).toordinal()
        rest_days = max(roles[night["ballet"]][role]["rest_days"], dancers[name]["rest_days"])
        return set(range(day, day + rest_days + 1))

    def is_away(name, date):
        return any(period["from"] <= date <= period["to"] for period in dancers[name].get("rest_periods", []))

    nights = season["performances"]
    leads = [sheet["leads"] for sheet in casting["sheets"]]
    assert None in leads, "the season isn't crowded"

    def total_missing(leads):
        danced = collections.defaultdict(list)
        for night, pair in zip(nights, leads):
            for name in pair or []:
                danced[name].append(night)
        return sum(missing_from(promise, danced[promise["dancer"]]) for promise in season["promises"])

    diaries = collections.defaultdict(dict)
    for at, pair in enumerate(leads):
        for role, name in enumerate(pair or []):
            diaries[name][at] = days_taken(nights[at], name, role)

    missing = total_missing(leads)
    for at, night in enumerate(nights):
        pairs = [one["dancers"] for one in season["pairings"] if one["ballet"] == night["ballet"]]
        for pair in [] if leads[at] else pairs:
            if any(is_away(name, night["date"]) for name in pair):
                continue
            in_the_way = {
                other
                for role, name in enumerate(pair)
                for other, days in diaries[name].items()
                if days & days_taken(night, name, role)
            }
            if len(in_the_way) <= 1 and all(prestige_of(nights[one]) < prestige_of(night) for one in in_the_way):
                traded = [None if other in in_the_way else one for other, one in enumerate(leads)]
                traded[at] = pair
                assert total_missing(traded) > missing, f"{pair} could dance {night}"


if __name__ == "__main__":
    # A national company: 20 principals and 144 performances, with every appearance promised.
    expect_missing(0, make_season(1, couples=10, ballet_count=12, run_length=12, slack=0))
    # The same, with each dancer promised one appearance more than there is to give.
    expect_missing(20, make_season(2, couples=10, ballet_count=12, run_length=12, slack=-1))
    # Far more than any company dances: 60 principals and 1,020 performances.
    huge = make_season(3, couples=30, ballet_count=60, run_length=17, slack=1)
    expect_missing(0, huge, "--effort", "10")
    # The same company with 1,530 performances, and too little effort to get near the best casting.
    expect_none_needlessly_uncast(crowd(3, huge), "--effort", "1")
