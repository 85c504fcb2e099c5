#!/usr/bin/env python3
"""Runs the built program on a huge log, a huge household and hostile names, and reads each poster
with a real XML parser."""
import csv
import datetime
import io
import os
import subprocess
import xml.etree.ElementTree as tree

SVG = "{http://www.w3.org/2000/svg}"


def poster(rows, *options):
    log = io.StringIO()
    csv.writer(log).writerows([("when", "who", "what"), *rows])
    command = [os.environ["PROGRAM"], "-", *options]
    run = subprocess.run(command, input=log.getvalue().encode(), stdout=subprocess.PIPE, check=True)
    assert b"NaN" not in run.stdout and b"inf" not in run.stdout
    return tree.fromstring(run.stdout)


def titles(svg, kind):
    return [g.findtext(SVG + "title") for g in svg.iter(SVG + "g") if g.get("class") == kind]


def hour(n):
    return f"{datetime.datetime(2020, 1, 1) + datetime.timedelta(hours=n):%Y-%m-%d %H:%M}"


svg = poster([(hour(n), ["Mum", "Mum", "Al"][n % 3], "dishes") for n in range(50_000)] + [("", "Dad", "")])
assert len(titles(svg, "segment")) == 50_000
assert titles(svg, "prize") == ["Mum"]
assert sorted(titles(svg, "name")) == ["Al", "Dad (we think)", "Mum"]

svg = poster([(hour(n), f"Cousin {n % 300}", f"job {n % 40}") for n in range(1000)])
assert len(titles(svg, "segment")) == 1000
assert len(set(titles(svg, "face"))) == len(set(titles(svg, "name"))) == 300

names = ["<script>alert(1)</script>", "\"Tom\" & 'Jerry'", "]]>", "مريم", "🐛", "W" * 2000]
rows = [(when, name, name) for name in names for when in ["0000-01-01", "9999-12-31 23:59:59"]]
svg = poster(rows, "--title", "</title>\x01")
assert sorted(titles(svg, "face")) == sorted(names)
assert not list(svg.iter(SVG + "script"))

# In a long running log, Al is away for the last third of each day, and hundreds have moved out.
rows = [(hour(n), "Mum", "dishes") for n in range(50_000)]
rows += [(hour(n), "Al", "away" if n % 24 == 16 else "home") for n in range(0, 50_000, 8)]
gone = names + [f"Cousin {n}" for n in range(300)]
rows += [("2019-12-31", name, "away") for name in gone]
for options, chores in [([], 50_000), (["--week", "2023-06-07"], 168), (["--month", "2024-02"], 696)]:
    svg = poster(rows, *options)
    assert len(titles(svg, "segment")) == chores
    assert sorted(titles(svg, "name")) == ["Al (we think)", "Mum"]
    assert titles(svg, "suitcase") == ["Al"]
    assert titles(svg, "absent") == ["Away: " + ", ".join(gone)]
    assert not list(svg.iter(SVG + "script"))

# Ella leaves after 20,000 hours, and is excused. So Al is the idlest, though he did more.
rows = [(hour(n), ["Mum", "Mum", "Al"][n % 3], "dishes") for n in range(50_000)]
rows += [(hour(n), "Ella", "bins") for n in range(0, 20_000, 2)] + [(hour(20_000), "Ella", "away")]
assert sorted(titles(poster(rows), "name")) == ["Al (we think)", "Ella", "Mum"]
