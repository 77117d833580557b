#!/usr/bin/env python3
# Runs the built command over real sockets, against the demo's registers, whose truth is known.
import csv
import hashlib
import io
import json
import os
import pathlib
import re
import subprocess
import sys

demo = pathlib.Path(__file__).resolve().parent.parent / "demo"
sys.dont_write_bytecode = True
sys.path.insert(0, str(demo))
import registers


class Registers(registers.Registers):
    digits = None  # a table that writes parcels in another script
    has_claimed_parcels = True

    def reply(self, body):
        if self.path.startswith("/subsidy/holdings?village=let"):
            # A fifth of the claims are tenants', for a part of the holding.
            page = json.loads(body)
            for claim in page["holdings"][::5]:
                if claim["parcels"]:
                    claim.update(holder="A Tenant", hectares=0.1, parcels=claim["parcels"][:1])
            body = json.dumps(page).encode()

        if self.path.startswith("/subsidy/") and not self.has_claimed_parcels:
            body = re.sub(rb'"parcels": \[.*?\]', b'"parcels": []', body)

        if self.digits:
            page = json.loads(body)
            for holding in page["holdings"]:
                holding["parcels"] = [parcel.translate(self.digits) for parcel in holding["parcels"]]
            body = json.dumps(page).encode()

        if self.path != "/subsidy/holdings?village=broken":
            return super().reply(body)

        # With no length, a body that breaks off looks to HTTP like a whole one.
        self.send_response(200)
        self.end_headers()
        self.wfile.write(body[: len(body) // 2])
        self.close_connection = True


settings = registers.start(int(os.environ["PORT"]), Registers)


def run(command, frame, per_region, exit_code=0, options=()):
    done = subprocess.run(
        [os.environ["PROGRAM"], command, frame, "--seed", "2027", "--per-region", str(per_region),
         *options],
        env={**os.environ, **settings}, capture_output=True, encoding="utf-8", timeout=300,
    )
    assert done.returncode == exit_code, done
    return done.stdout


def write_frame(rows):
    with open("frame.csv", "w") as file:
        csv.writer(file).writerows([("region", "village"), *rows])
    return "frame.csv"


def numbers(report, label):
    """The numbers in the first row of the report that has this label."""
    cells = re.search(rf"^{label}  ([ \d,]+)$", report, re.MULTILINE)[1]
    return [int(cell.replace(",", "")) for cell in cells.split()]


def check_total(report, frame_rows):
    truth = sum(len(registers.farms(village)) for _, village in frame_rows)
    _, _, total, error = numbers(report, "Total")
    assert abs(total - truth) <= 3 * error < truth / 5, (truth, report)


def test_the_sample_follows_the_recipe_in_the_readme():
    codes = [f"V{number}" for number in range(200_000)]
    ranked = sorted(codes, key=lambda code: hashlib.sha256(f"2027:{code}".encode()).hexdigest())
    printed = run("sample", write_frame(("All", code) for code in codes), 1000)
    assert printed.split()[1:] == [f"All,{code}" for code in sorted(ranked[:1000])]


def test_the_links_and_the_total_are_close_to_the_truth():
    rows = list(csv.reader(open(demo / "frame.csv")))[1:]
    check_total(run("estimate", demo / "frame.csv", 10), rows)

    report = run("estimate", demo / "frame.csv", 100)
    check_total(report, rows)
    for region in {region for region, _ in rows}:
        farms = [farm for name, code in rows if name == region for farm in registers.farms(code)]
        on_both = sum(1 for farm in farms if farm["land"] and farm["subsidy"])
        assert abs(numbers(report, region)[3] - on_both) <= on_both / 100, (on_both, report)


def test_the_demo_is_rounded_for_publication():
    report = run("estimate", demo / "frame.csv", 10, options=("--round", "100"))
    assert numbers(report, "Total") == [5300, 600, 5800, 186], report


def test_the_demo_in_gujarati_digits_has_the_same_figures():
    usual = run("estimate", demo / "frame.csv", 10)
    Registers.digits = str.maketrans("0123456789", "૦૧૨૩૪૫૬૭૮૯")
    report = run("estimate", demo / "frame.csv", 10)
    Registers.digits = None

    assert numbers(report, "Total")[2] == 5834, report
    assert report.split("THOSE THAT")[0] == usual.split("THOSE THAT")[0], report
    assert "/૧" in report, report  # The doubts show their parcels as they were sent.


def decisions(name, *rows):
    pathlib.Path(name).write_text("\n".join(["village,land_id,subsidy_id,decision", *rows]))
    return "--decisions", name


def test_the_demo_follows_two_clerks_files():
    first = decisions("a.csv", "C01,L17,S3434149153,different")
    second = decisions("b.csv", "P02,L27,S1052838943,different")
    report = run("estimate", demo / "frame.csv", 10, options=first + second)
    assert numbers(report, "Total")[2] == 5843, report


def test_doubts_whose_holdings_have_other_partners_are_on_the_sheet_but_not_listed():
    report = run("estimate", demo / "frame.csv", 10, options=("--doubts", "1000"))
    sheet = run("review", demo / "frame.csv", 10)
    assert "(157 of 157)" in report, report
    assert sheet.count(",weak link,") + sheet.count(",near miss,") == 159, sheet
    for pair in ["H07,L79,S8332250086", "H04,L24,S2323323575"]:
        assert f"{pair},,weak link," in sheet and pair.split(",")[2] not in report, pair


def test_a_body_that_breaks_off_leaves_its_village_out():
    report = run("estimate", write_frame([("North", "N1"), ("North", "broken")]), 2, exit_code=1)
    assert numbers(report, "North")[:3] == [2, 2, 1], report
    assert "Village broken in North doesn't count (subsidy register: " in report, report


def test_a_thousand_villages_and_a_huge_one():
    rows = [(f"R{number % 20}", f"V{number}") for number in range(2000)] + [("City", "big-5000")]
    check_total(run("estimate", write_frame(rows), 50), rows)


def test_effects_are_true_in_a_huge_village_with_no_parcels_in_one_register():
    Registers.has_claimed_parcels = False
    frame = write_frame([("City", "big-5000")])
    report = run("estimate", frame, 10, options=("--doubts", "10000"))
    doubts = re.findall(
        r"big-5000, score \d+: (\d+) farms? (\w+) if this (link|near).*\n +land +(\S+).*\n +subsidy +(\S+)",
        report,
    )

    # One doubt of each kind is decided the other way.
    kinds = {(direction, kind): (farms, ids) for farms, direction, kind, *ids in doubts}
    assert set(kinds) == {("more", "link"), ("fewer", "link"), ("fewer", "near")}, kinds
    for (direction, kind), (farms, ids) in kinds.items():
        row = ",".join(["big-5000", *ids, "different" if kind == "link" else "same"])
        decided = run("estimate", frame, 10, options=decisions("one.csv", row))
        moved = numbers(decided, "Total")[2] - numbers(report, "Total")[2]
        assert moved == (int(farms) if direction == "more" else -int(farms)), (row, decided)

    Registers.has_claimed_parcels = True


def write_sheet(rows):
    with open("sheet.csv", "w", encoding="utf-8", newline="") as file:
        writer = csv.DictWriter(file, rows[0].keys())
        writer.writeheader()
        writer.writerows(rows)
    return "--decisions", "sheet.csv"


def test_clerks_who_know_the_truth_settle_every_doubt():
    rows = [("North", f"let{number}") for number in range(100)] + [("North", "big-2000")]
    frame = write_frame(rows)
    truth = {
        (village, farm["land"]["id"], farm["subsidy"]["id"])
        for _, village in rows
        for farm in registers.farms(village)
        if farm["land"] and farm["subsidy"]
    }

    # An answer can free a holding for another doubtful pair, so it takes a few rounds.
    options, statuses = (), set()
    for _ in range(30):
        sheet = list(csv.DictReader(io.StringIO(run("review", frame, 200, options=options))))
        pairs = [(row["village"], row["land_id"], row["subsidy_id"]) for row in sheet]
        assert pairs == sorted(set(pairs))
        statuses |= {row["status"] for row in sheet}
        if all(row["decision"] for row in sheet):
            break
        for row, pair in zip(sheet, pairs):
            row["decision"] = "same" if pair in truth else "different"
        options = write_sheet(sheet)

    assert statuses == {"weak link", "near miss", "common parcel", "decided"}, statuses
    report = run("estimate", frame, 200, options=options)
    assert "DOUBTFUL LINKS\nThere are none." in report, report
    same = len(truth.intersection(pairs))
    assert numbers(report.split("DECISIONS")[1], "North") == [same, len(pairs) - same], report

    # Only a few claims without parcels are still missed.
    before = numbers(run("estimate", frame, 200), "North")[3]
    after = numbers(report, "North")[3]
    assert before < 0.95 * len(truth) and 0.99 * len(truth) < after <= len(truth), report


for name, test in list(globals().items()):
    if name.startswith("test_"):
        test()
