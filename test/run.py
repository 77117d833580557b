#!/usr/bin/env python3
# Runs the built command against the demo's registers, whose truth is known.
import csv
import functools
import hashlib
import io
import sys

sys.dont_write_bytecode = True
from harness import (
    EditedRegisters, check_total, decisions, demo, numbers, registers, run, run_tests, write_frame,
)


def test_the_sample_follows_the_recipe_in_the_readme():
    codes = [f"V{number}" for number in range(200_000)]
    ranked = sorted(codes, key=lambda code: hashlib.sha256(f"2027:{code}".encode()).hexdigest())
    printed = run("sample", write_frame(("All", code) for code in codes), 1000)
    assert printed.split()[1:] == [f"All,{code}" for code in sorted(ranked[:1000])]


def test_the_links_and_the_total_are_close_to_the_truth():
    rows = list(csv.reader(open(demo / "frame.csv")))[1:]
    check_total(run("estimate", demo / "frame.csv", 10), rows)

    report = run("estimate", demo / "frame.csv", 100)
    check_total(report, rows)
    for region in {region for region, _ in rows}:
        farms = [farm for name, code in rows if name == region for farm in registers.farms(code)]
        on_both = sum(1 for farm in farms if farm["land"] and farm["subsidy"])
        assert abs(numbers(report, region)[3] - on_both) <= on_both / 100, (on_both, report)


def test_the_demo_is_rounded_for_publication():
    report = run("estimate", demo / "frame.csv", 10, options=("--round", "100"))
    assert numbers(report, "Total") == [5300, 600, 5800, 186], report


class InGujaratiDigits(EditedRegisters):
    def edit(self, register, village, holdings):
        digits = str.maketrans("0123456789", "૦૧૨૩૪૫૬૭૮૯")
        for holding in holdings:
            holding["parcels"] = [parcel.translate(digits) for parcel in holding["parcels"]]


def test_the_demo_in_gujarati_digits_has_the_same_figures():
    usual = run("estimate", demo / "frame.csv", 10)
    report = run("estimate", demo / "frame.csv", 10, served_by=InGujaratiDigits)
    assert numbers(report, "Total")[2] == 5834, report
    assert report.split("THOSE THAT")[0] == usual.split("THOSE THAT")[0], report
    assert "/૧" in report, report  # The doubts show their parcels as they were sent.


def test_the_demo_follows_two_clerks_files():
    first = decisions("a.csv", "C01,L17,S3434149153,different")
    second = decisions("b.csv", "P02,L27,S1052838943,different")
    report = run("estimate", demo / "frame.csv", 10, options=first + second)
    assert numbers(report, "Total")[2] == 5843, report


def test_doubts_whose_holdings_have_other_partners_are_on_the_sheet_but_not_listed():
    report = run("estimate", demo / "frame.csv", 10, options=("--doubts", "1000"))
    sheet = run("review", demo / "frame.csv", 10)
    assert "(157 of 157)" in report, report
    assert sheet.count(",weak link,") + sheet.count(",near miss,") == 159, sheet
    for pair in ["H07,L79,S8332250086", "H04,L24,S2323323575"]:
        assert f"{pair},,weak link," in sheet and pair.split(",")[2] not in report, pair


class WithBrokenBody(registers.Registers):
    def reply(self, body):
        if self.path != "/subsidy/holdings?village=broken":
            return super().reply(body)

        # With no length, a body that breaks off looks to HTTP like a whole one.
        self.send_response(200)
        self.end_headers()
        self.wfile.write(body[: len(body) // 2])
        self.close_connection = True


def test_a_body_that_breaks_off_leaves_its_village_out():
    frame = write_frame([("North", "N1"), ("North", "broken")])
    report = run("estimate", frame, 2, exit_code=1, served_by=WithBrokenBody)
    assert numbers(report, "North")[:3] == [2, 2, 1], report
    assert "Village broken in North doesn't count (subsidy register: " in report, report


class WithTenants(EditedRegisters):
    """In villages whose codes begin with "let", a fifth of the claims are for part of a holding."""

    def edit(self, register, village, holdings):
        if register == "subsidy" and village.startswith("let"):
            for claim in holdings[::5]:
                if claim["parcels"]:
                    claim.update(holder="A Tenant", hectares=0.1, parcels=claim["parcels"][:1])


def write_sheet(rows):
    with open("sheet.csv", "w", encoding="utf-8", newline="") as file:
        writer = csv.DictWriter(file, rows[0].keys())
        writer.writeheader()
        writer.writerows(rows)
    return "--decisions", "sheet.csv"


def test_clerks_who_know_the_truth_settle_every_doubt():
    rows = [("North", f"let{number}") for number in range(100)] + [("North", "big-2000")]
    survey = functools.partial(run, frame=write_frame(rows), per_region=200, served_by=WithTenants)
    truth = {
        (village, farm["land"]["id"], farm["subsidy"]["id"])
        for _, village in rows
        for farm in registers.farms(village)
        if farm["land"] and farm["subsidy"]
    }

    # An answer can free a holding for another doubtful pair, so it takes a few rounds.
    options, statuses = (), set()
    for _ in range(30):
        sheet = list(csv.DictReader(io.StringIO(survey("review", options=options))))
        pairs = [(row["village"], row["land_id"], row["subsidy_id"]) for row in sheet]
        assert pairs == sorted(set(pairs))
        statuses |= {row["status"] for row in sheet}
        if all(row["decision"] for row in sheet):
            break
        for row, pair in zip(sheet, pairs):
            row["decision"] = "same" if pair in truth else "different"
        options = write_sheet(sheet)

    assert statuses == {"weak link", "near miss", "common parcel", "decided"}, statuses
    report = survey("estimate", options=options)
    assert "DOUBTFUL LINKS\nThere are none." in report, report
    same = len(truth.intersection(pairs))
    assert numbers(report.split("DECISIONS")[1], "North") == [same, len(pairs) - same], report

    # Only a few claims without parcels are still missed.
    before = numbers(survey("estimate"), "North")[3]
    after = numbers(report, "North")[3]
    assert before < 0.95 * len(truth) and 0.99 * len(truth) < after <= len(truth), report


run_tests(globals())
