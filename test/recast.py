#!/usr/bin/env python3
"""Publishes large seasons with the built program, $PROGRAM, and recasts them partway through."""
import datetime

from large import cast, expect_missing, make_season, run_on

LONGEST_REST = datetime.timedelta(3)  # In the seasons that make_season gives.


def expect_understudies_to_stay(season):
    """Hurts a lead for a fortnight, halfway through a published season.

    Only a nearby recasting can then keep an announced understudy, or their partner, from going on.
    """
    def date_of(night):
        return datetime.date.fromisoformat(night["date"])

    nights = season["performances"]
    middle = sorted(nights, key=date_of)[len(nights) // 2]
    start, end = date_of(middle), date_of(middle) + datetime.timedelta(13)
    period = {"from": str(start), "to": str(end)}
    dancers = [
        {**dancer, "rest_periods": [*dancer["rest_periods"], period]}
        if dancer["name"] == middle["announced"][0] else dancer
        for dancer in season["dancers"]
    ]
    hurt = {**season, "dancers": dancers, "today": str(start)}
    casting = cast(hurt, "--effort", "10")
    changed = [date_of(change["performance"]) for change in casting["changes"]]
    assert start in changed

    far = [
        (night, sheet)
        for night, sheet in zip(nights, casting["sheets"])
        if date_of(night) > end and all(abs(date_of(night) - day) > LONGEST_REST for day in changed)
    ]
    assert len(far) >= 10, "too few nights are left to compare"
    for night, sheet in far:
        understudies = [one and one["dancer"] for one in sheet["understudies"]]
        assert understudies == night.get("announced_understudies", [None, None]), sheet

    unannounced = [{**night, "announced_understudies": None} for night in nights]
    plain = cast({**hurt, "performances": unannounced}, "--effort", "10")
    assert [sheet["leads"] for sheet in plain["sheets"]] == [sheet["leads"] for sheet in casting["sheets"]]


def expect_fewest_changes(season):
    """Spoils ten of a published season's casts, by swapping their roles.

    Each of those has to change, and putting it back as published leaves nothing else to change.
    """
    assert expect_missing(0, season, "--effort", "1")["changes"] == []

    nights = season["performances"]
    season["today"] = sorted(night["date"] for night in nights)[len(nights) // 3]
    spoiled = [night for night in nights if night["date"] >= season["today"]][:10]
    for night in spoiled:
        night["announced"].reverse()

    casting = expect_missing(0, season)
    assert [change["performance"] for change in casting["changes"]] == spoiled
    for night, sheet in zip(nights, casting["sheets"]):
        assert night in spoiled or sheet["leads"] == night["announced"], sheet


if __name__ == "__main__":
    # A national company: 20 principals and 144 performances, with every appearance promised.
    national = make_season(1, couples=10, ballet_count=12, run_length=12, slack=0)
    expect_fewest_changes(run_on(national, "--publish"))
    # The same company, with room in its contracts for an injury.
    roomy = make_season(1, couples=10, ballet_count=12, run_length=12, slack=4)
    expect_understudies_to_stay(run_on(roomy, "--publish", "--effort", "10"))
