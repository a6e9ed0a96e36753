#!/usr/bin/env python3
# Runs the commands of README.md's example, and compares what they print with what it shows.
import calendar
import os
import pathlib
import re
import subprocess
import textwrap
import time

project = pathlib.Path(__file__).resolve().parent.parent
section = (project / "README.md").read_text().split("## Try it\n")[1]
commands, shown = [textwrap.dedent(block).strip() for block in re.findall(r"(?:^    .*\n+)+", section, re.M)[:2]]

os.symlink(project / "examples", "examples")
os.mkdir("tmp")
script = commands.removeprefix("stet build\n").replace("tmp/main", '"$PROGRAM"')


def run_within_one_hour():
    hour = time.time() // 3600
    run = subprocess.run(script, shell=True, capture_output=True, text=True, timeout=60)
    return run if time.time() // 3600 == hour else run_within_one_hour()


# Each time becomes the seconds since the first, which don't depend on the clock.
def without_clock(text):
    def seconds(hour):
        return calendar.timegm(time.strptime(hour, "%Y-%m-%d %H:%M"))

    pattern = r"\d{4}-\d\d-\d\d \d\d:00"
    first = seconds(re.search(pattern, text)[0])
    return re.sub(pattern, lambda match: f"+{seconds(match[0]) - first}s", text)


run = run_within_one_hour()
assert (run.returncode, run.stderr) == (1, ""), run
expected = ".*".join(re.escape(piece) for piece in without_clock(shown).split("..."))
assert re.fullmatch(expected, without_clock(run.stdout), re.S), run.stdout
