#!/usr/bin/env python3
"""Tries fields that have a range on the built server, at full size."""
import random
import time
from decimal import Decimal

from client import Team, check, start

rng = random.Random(2)


def converter_log_with_range(team):
    samples = [f"{k * 3.3 / 4096:.6f}" for k in range(1500, 2500) for _ in range(20)]
    assert team.upload("adc", samples) == 201
    team.set_range("adc", "0.1", "3.2")
    team.ask("adc", 12)
    fit = team.wait_for("adc", 12)
    check(fit, samples, ["0.1", "3.2"])
    assert fit["optimal"] and Decimal(fit["worst_error"]) <= Decimal("0.0000005"), fit


def widest_range(team):
    samples = [f"{rng.randrange(1 - 10**14, 10**14)}.{rng.randrange(10**21):021}" for _ in range(10**6)]
    most = "9" * 15 + "." + "9" * 21
    assert team.upload("long", samples) == 201
    team.set_range("long", "-" + most, most)
    team.ask("long", 32)
    check(team.wait_for("long", 32), samples, ["-" + most, most])
    assert team.call("DELETE", "/fields/long")[0] == 204


server = start(workers=1)
try:
    team = Team("ann")
    converter_log_with_range(team)
    widest_range(team)

    # The range changes during a search, and then the server crashes.
    samples = [f"{rng.uniform(-1, 1):.15f}" for _ in range(10**6)]
    assert team.upload("noise", samples) == 201
    team.set_range("noise", "-2", "2")
    team.ask("noise", 16)
    time.sleep(0.5)
    team.set_range("noise", "-8", "8")
    server.kill()
    server.wait()
    server = start(workers=1)

    fit = team.wait_for("noise", 16)
    check(fit, samples, ["-8", "8"])
    assert Decimal(fit["worst_error"]) <= Decimal("16.000016") / 2**17 + Decimal("1e-21"), fit
finally:
    server.kill()
