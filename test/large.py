#!/usr/bin/env python3
# Runs the built command on a large survey, and on a huge village.
import functools
import re
import sys

sys.dont_write_bytecode = True
from harness import (
    EditedRegisters, check_total, decisions, numbers, run, run_tests, write_frame,
)


def test_a_thousand_villages_and_a_huge_one():
    rows = [(f"R{number % 20}", f"V{number}") for number in range(2000)] + [("City", "big-5000")]
    check_total(run("estimate", write_frame(rows), 50), rows)


class WithoutClaimedParcels(EditedRegisters):
    def edit(self, register, village, holdings):
        if register == "subsidy":
            for claim in holdings:
                claim["parcels"] = []


def test_effects_are_true_in_a_huge_village_with_no_parcels_in_one_register():
    frame = write_frame([("City", "big-5000")])
    estimate = functools.partial(run, "estimate", frame, 10, served_by=WithoutClaimedParcels)
    report = estimate(options=("--doubts", "10000"))
    doubts = re.findall(
        r"big-5000, score \d+: (\d+) farms? (\w+) if this (link|near).*\n +land +(\S+).*\n +subsidy +(\S+)",
        report,
    )

    # One doubt of each kind is decided the other way.
    kinds = {(direction, kind): (farms, ids) for farms, direction, kind, *ids in doubts}
    assert set(kinds) == {("more", "link"), ("fewer", "link"), ("fewer", "near")}, kinds
    for (direction, kind), (farms, ids) in kinds.items():
        row = ",".join(["big-5000", *ids, "different" if kind == "link" else "same"])
        decided = estimate(options=decisions("one.csv", row))
        moved = numbers(decided, "Total")[2] - numbers(report, "Total")[2]
        assert moved == (int(farms) if direction == "more" else -int(farms)), (row, decided)


run_tests(globals())
