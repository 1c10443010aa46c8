#!/usr/bin/env python3
"""Shortens the costliest sheet that the limits allow: 20,000,000 samples, fitted at every width.

It takes about a minute, so the gate leaves it out. Run it from an empty folder, with PROGRAM, PORT
and URL set as for the scripts in test/.
"""
import random
import sys
import time
from concurrent.futures import ThreadPoolExecutor
from pathlib import Path

sys.path.insert(0, str(Path(__file__).resolve().parent.parent / "test"))
from client import Team, start

rng = random.Random(4)
server = start(workers=3)
try:
    team, other = Team("ann"), Team("bob")
    for number in range(20):
        # Two values are fitted at once, and cost as much to measure as any others.
        values = [f"{rng.randrange(10**14)}.{rng.randrange(10**21):021}" for _ in range(2)]
        assert team.upload(f"f{number}", rng.choices(values, k=10**6)) == 201
        for width in range(1, 33):
            team.ask(f"f{number}", width)
    while team.count_done() < 20 * 32:
        time.sleep(1)

    began = time.monotonic()
    download = ThreadPoolExecutor().submit(team.sheet, "?digits=3")
    while not download.done():
        asked = time.monotonic()
        other.sheet()
        assert time.monotonic() - asked < 1, "a download blocked another team"

    assert [row["optimal"] for row in download.result()] == ["false"] * (20 * 32)
    print(f"The sheet took {time.monotonic() - began:.1f} s.")
finally:
    server.kill()
