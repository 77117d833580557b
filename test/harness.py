"""What the scripts share: running the built command over real sockets, and reading its report."""
import csv
import functools
import json
import os
import pathlib
import re
import subprocess
import sys

demo = pathlib.Path(__file__).resolve().parent.parent / "demo"
sys.path.insert(0, str(demo))
import registers


class EditedRegisters(registers.Registers):
    """The demo's registers, with each page's holdings passed through a subclass's `edit`."""

    def reply(self, body):
        page = json.loads(body)
        self.edit(self.path.split("/")[1], page["village"], page["holdings"])
        super().reply(json.dumps(page).encode())


@functools.cache
def settings_for(served_by):
    """Each kind of registers gets a server of its own, so no test changes what another is sent."""
    return registers.start(0, served_by)


def run(command, frame, per_region, exit_code=0, options=(), served_by=registers.Registers):
    done = subprocess.run(
        [os.environ["PROGRAM"], command, frame, "--seed", "2027", "--per-region", str(per_region),
         *options],
        env={**os.environ, **settings_for(served_by)},
        capture_output=True, encoding="utf-8", timeout=300,
    )
    assert done.returncode == exit_code, done
    return done.stdout


def write_frame(rows):
    with open("frame.csv", "w") as file:
        csv.writer(file).writerows([("region", "village"), *rows])
    return "frame.csv"


def decisions(name, *rows):
    pathlib.Path(name).write_text("\n".join(["village,land_id,subsidy_id,decision", *rows]))
    return "--decisions", name


def numbers(report, label):
    """The numbers in the first row of the report that has this label."""
    cells = re.search(rf"^{label}  ([ \d,]+)$", report, re.MULTILINE)[1]
    return [int(cell.replace(",", "")) for cell in cells.split()]


def check_total(report, frame_rows):
    truth = sum(len(registers.farms(village)) for _, village in frame_rows)
    _, _, total, error = numbers(report, "Total")
    assert abs(total - truth) <= 3 * error < truth / 5, (truth, report)


def run_tests(names):
    for name, test in list(names.items()):
        if name.startswith("test_"):
            test()
