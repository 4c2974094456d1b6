"""Runs the built program, $PROGRAM, on a description, and reads its report."""
import json
import os
import re
import subprocess
from typing import NamedTuple


class Dimmer(NamedTuple):
    lamps: int
    level: int


class Reading(NamedTuple):
    direct: float
    reflected: float
    total: float
    threshold: float


class Report:
    """Each table is a dict by name, in the report's order. It's empty if it wasn't printed."""

    def __init__(self, exit_code, text):
        self.exit_code, self.text = exit_code, text
        *printed, self.verdict = text.split("\n\n")
        tables = {}
        for table in printed:
            heading, _, *lines = table.splitlines()
            rows = [re.split(r"  +", line) for line in lines]
            tables[heading.split(",")[0]] = by_key((name, cells) for name, *cells in rows)

        def readings(heading):
            rows = tables.pop(heading, {})
            return {name: Reading(*map(float, cells[:4])) for name, cells in rows.items()}

        self.dimmers = {name: Dimmer(int(lamps), int(level.removesuffix("%")))
                        for name, (lamps, level) in tables.pop("Dimmers").items()}
        self.work_peaks = readings("Works")
        self.works = readings("Works that have a minimum")
        self.labels = readings("Labels")
        self.label_peaks = readings("Labels that have a limit")
        self.walkways = readings("Walkways")
        assert not tables, text

        # The lux of whatever is listed as underlit, by its kind and its name.
        listed = re.findall(r'^  (\w+) "(.+?)" gets (\S+)', self.verdict, re.MULTILINE)
        self.underlit = by_key(((kind, name), float(lux)) for kind, name, lux in listed)
        self.is_cut_short = "cut short" in self.verdict
        self.warns = "Warning" in self.verdict

    def __repr__(self):
        return f"exit code {self.exit_code}\n{self.text}"

    def underlit_of(self, kind):
        """Returns the lux of the underlit works, labels or walkways, by name."""
        return {name: lux for (each, name), lux in self.underlit.items() if each == kind}


def by_key(pairs):
    """Makes a dict, in which a line that's printed twice can't hide."""
    pairs = list(pairs)
    assert len(dict(pairs)) == len(pairs), pairs
    return dict(pairs)


def solve(gallery, patches=None):
    """Checks that there are no errors, and that the exit code agrees with the report."""
    options = ["--patches", str(patches)] if patches else []
    run = subprocess.run([os.environ["PROGRAM"], "-", *options], input=json.dumps(gallery),
                         text=True, capture_output=True)
    assert run.stderr == "", run
    report = Report(run.returncode, run.stdout)
    expected = 4 if "below its essential" in report.verdict else 1 if report.underlit else 0
    assert report.exit_code == expected, report
    return report
