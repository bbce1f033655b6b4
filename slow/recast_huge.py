#!/usr/bin/env python3
"""Recasts a season of 1,020 performances. Run it as `PROGRAM=tmp/main slow/recast_huge.py`."""
import pathlib
import sys

sys.path.insert(0, str(pathlib.Path(__file__).parent.parent / "test"))
from large import make_season, run_on
from recast import expect_fewest_changes, expect_understudies_to_stay

huge = make_season(3, couples=30, ballet_count=60, run_length=17, slack=0)
expect_fewest_changes(run_on(huge, "--publish", "--effort", "10"))
roomy = make_season(3, couples=30, ballet_count=60, run_length=17, slack=4)
expect_understudies_to_stay(run_on(roomy, "--publish", "--effort", "10"))
