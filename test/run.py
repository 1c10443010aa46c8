#!/usr/bin/env python3
"""Tries the built server at full size, with searches that take real time.

Each fit is checked against the spec in Python's own exact arithmetic.
"""
import random
import time
from decimal import ROUND_HALF_EVEN, Decimal

from client import Team, check, start

rng = random.Random(1)


def noisy_volts(count):
    return [repr(rng.gauss(3.7, 0.2)) for _ in range(count)]


def largest_history(team):
    samples = [f"{rng.randrange(1 - 10**15, 10**15)}.{rng.randrange(10**21):021}" for _ in range(10**6)]
    assert team.upload("long", samples) == 201
    assert team.upload("long", ["1"]) == 409
    team.ask("long", 32)
    check(team.wait_for("long", 32), samples)
    assert team.call("DELETE", "/fields/long")[0] == 204


def upload_to_full_field(team):
    assert team.upload("full", ["0", "1"] * 500_000) == 201
    team.ask("full", 1)
    team.wait_for("full", 1)
    before = team.call("GET", "/fields/full")
    assert team.upload("full", ["7"]) == 409
    assert team.call("GET", "/fields/full") == before
    assert [",".join(row.values()) for row in team.sheet()] == ["full,1,done,1,0,0,true,0,,"]
    assert team.call("DELETE", "/fields/full")[0] == 204


def longest_converter_log(team):
    samples = [repr(rng.randrange(2**24) * 3.3 / (2**24 - 1)) for _ in range(10**6)]
    assert team.upload("converter", samples) == 201
    team.ask("converter", 24)
    fit = team.wait_for("converter", 24)
    check(fit, samples)
    assert fit["optimal"] and Decimal(fit["worst_error"]) < Decimal("1e-14"), fit
    assert team.call("DELETE", "/fields/converter")[0] == 204


def nearest_sample(reading):
    return Decimal(reading).quantize(Decimal("1e-21"), ROUND_HALF_EVEN)


def upload_and_compare(team, field, readings):
    samples = [nearest_sample(reading) for reading in readings]
    status, reply = team.send(field, readings)
    assert status == 201 and reply["samples"] == len(readings), reply
    assert reply["rounded"] == sum(Decimal(text) != it for text, it in zip(readings, samples)), reply
    assert (Decimal(reply["min"]), Decimal(reply["max"])) == (min(samples), max(samples)), reply
    return samples


def longest_gyro_log(team):
    upload_and_compare(team, "gyro", [f"{rng.gauss(0, 0.05):.18e}" for _ in range(10**6)])
    assert team.call("DELETE", "/fields/gyro")[0] == 204


def fit_of_rounded_readings(team):
    readings = [repr(rng.gauss(0, 1e-6)) for _ in range(1000)]
    samples = upload_and_compare(team, "drift", readings)
    team.ask("drift", 8)
    check(team.wait_for("drift", 8), samples)


def longest_reading(team):
    zeros = "0" * (47 << 20)
    status, reply = team.send("digits", [f"2.5{zeros}1e-21"])
    assert status == 201 and reply["rounded"] == 1 and Decimal(reply["max"]) == Decimal("3e-21"), reply


def upload_during_search(team):
    samples = noisy_volts(1000)
    assert team.upload("late", samples) == 201
    team.ask("late", 15)
    time.sleep(0.2)
    assert team.upload("late", ["-1000"]) == 201
    check(team.wait_for("late", 15), samples + ["-1000"])


def backlog_beside_one_fit(busy, quiet):
    samples = noisy_volts(1000)
    for number in range(100):
        assert busy.upload(f"f{number}", samples) == 201
    assert quiet.upload("one", samples) == 201
    for number in range(100):
        busy.ask(f"f{number}", 15)

    done_before = busy.count_done()
    quiet.ask("one", 4)
    check(quiet.wait_for("one", 4), samples)
    assert done_before < 50 and busy.count_done() - done_before <= 3, "a backlog blocked another team"
    return samples


def backlogs_on_several_workers(quiet, samples):
    others = [Team("cyd"), Team("dee")]
    for team in others:
        assert team.upload("f", samples) == 201
    for width in range(32, 16, -1):
        for team in others:
            team.ask("f", width)

    quiet.ask("one", 5)
    check(quiet.wait_for("one", 5), samples)
    assert all(team.count_done() < 8 for team in others), "backlogs blocked another team"


server = start(workers=1)  # The order of searches is then the same on any machine.
try:
    busy, quiet = Team("ann"), Team("bob")
    largest_history(quiet)
    upload_to_full_field(quiet)
    longest_converter_log(quiet)
    longest_gyro_log(quiet)
    fit_of_rounded_readings(quiet)
    longest_reading(quiet)
    upload_during_search(quiet)
    samples = backlog_beside_one_fit(busy, quiet)

    # The backlog goes on after a crash.
    server.kill()
    server.wait()
    server = start(workers=3)
    field = f"f{busy.count_done() + 1}"
    check(busy.wait_for(field, 15), samples)

    backlogs_on_several_workers(quiet, samples)

    # A search doesn't hold up a shutdown.
    server.terminate()
    assert server.wait(timeout=10) == 0
finally:
    server.kill()
