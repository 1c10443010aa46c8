#!/usr/bin/env python3
"""Opens before_margins/, a store that the last release without margins wrote."""
import shutil
from pathlib import Path

from client import Team, check, start

# The store's other two fits lack the margin:
#   count,8,done,1.000000000000000000001,0.5,0.5,true,0.5,,
#   level,2,done,2.666666666666666666667,2.333333333333333333333,0.1,true,0.1,1,9
kept = ["count,9,done,1,0,0,true,0,,", "percent,16,done,100,0,0,true,0,0,100", "volts,2,done,9.9,0.1,0.1,true,0.1,,"]
new_level = "level,2,done,2.666672666666666666667,2.333327333333333333333,0.1,true,0.1,1,9"


def check_sheet(team):
    rows = team.sheet()
    lines = [",".join(row.values()) for row in rows]
    assert [lines[1], *lines[3:]] == kept, lines
    assert lines[2] in ("level,2,waiting,,,,,,1,9", new_level), lines
    if rows[0]["status"] == "done":
        check(dict(rows[0], width=8, optimal=True), range(257))


shutil.copytree(Path(__file__).parent / "before_margins", "data")
server = start(workers=1)
try:
    # A crash may come before the searches are done.
    server.kill()
    server.wait()
    server = start(workers=1)
    team = Team("ann", exists=True)
    check_sheet(team)

    team.wait_for("level", 2)
    team.wait_for("count", 8)
    check_sheet(team)
finally:
    server.kill()
