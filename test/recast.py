#!/usr/bin/env python3
"""Publishes large seasons with the built program, $PROGRAM, and recasts them partway through."""
from large import expect_missing, make_season, run_on


def expect_fewest_changes(season):
    """Spoils ten of a published season's casts, by swapping their roles.

    Each of those has to change, and putting it back as published leaves nothing else to change.
    """
    assert expect_missing(0, season, "--effort", "1")["changes"] == []

    nights = season["performances"]
    season["today"] = sorted(night["date"] for night in nights)[len(nights) // 3]
    spoiled = [night for night in nights if night["date"] >= season["today"]][:10]
    for night in spoiled:
        night["announced"].reverse()

    casting = expect_missing(0, season)
    assert [change["performance"] for change in casting["changes"]] == spoiled
    for night, sheet in zip(nights, casting["sheets"]):
        assert night in spoiled or sheet["leads"] == night["announced"], sheet


if __name__ == "__main__":
    # A national company: 20 principals and 144 performances, with every appearance promised.
    national = make_season(1, couples=10, ballet_count=12, run_length=12, slack=0)
    expect_fewest_changes(run_on(national, "--publish"))
