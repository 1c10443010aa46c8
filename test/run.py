#!/usr/bin/env python3
"""Tries the built server at full size, with searches that take real time.

Each fit is checked against the spec in Python's own exact arithmetic.
"""
import json
import os
import random
import subprocess
import time
import urllib.error
import urllib.request
from decimal import ROUND_HALF_EVEN, Decimal, getcontext

getcontext().prec = 60
rng = random.Random(1)


def start(workers):
    env = dict(os.environ, STET_CORES=str(workers + 1))
    server = subprocess.Popen([env["PROGRAM"]], env=env, stdout=subprocess.PIPE)
    assert server.stdout.readline(), "the server didn't start"
    return server


class Team:
    def __init__(self, name):
        self.token, self.path = None, ""
        self.token = self.post("/join", {"name": name, "password": "a long password"})[1]["token"]
        self.path = "/teams/" + self.post("/teams", {"name": name})[1]["id"]

    def call(self, method, path, body=None, content_type="application/json"):
        request = urllib.request.Request(os.environ["URL"] + self.path + path, body, method=method)
        request.add_header("content-type", content_type)
        if self.token:
            request.add_header("authorization", "Bearer " + self.token)
        try:
            reply = urllib.request.urlopen(request, timeout=60)
        except urllib.error.HTTPError as refusal:
            reply = refusal
        return reply.status, json.loads(reply.read() or "null")

    def post(self, path, value):
        return self.call("POST", path, json.dumps(value).encode())

    def send(self, field, samples):
        head = '--cut\r\ncontent-disposition: form-data; name="samples"; filename="log"\r\n\r\n'
        body = (head + "\r\n".join(samples) + "\r\n--cut--\r\n").encode()
        form = "multipart/form-data; boundary=cut"
        return self.call("POST", f"/fields/{field}/samples", body, form)

    def upload(self, field, samples):
        return self.send(field, samples)[0]

    def ask(self, field, width):
        assert self.post(f"/fields/{field}/fits", {"width": width})[0] == 202

    def wait_for(self, field, width):
        deadline = time.monotonic() + 180
        while (fit := self.call("GET", f"/fields/{field}/fits/{width}")[1])["status"] != "done":
            assert time.monotonic() < deadline, f"{field} got no fit"
            time.sleep(0.05)
        return fit

    def count_done(self):
        fields = self.call("GET", "/fields")[1]["fields"]
        return sum(fit["status"] == "done" for field in fields for fit in field["fits"])


def check(fit, samples):
    def units(text):
        return int(Decimal(text).scaleb(21))

    scale, offset, worst = units(fit["scale"]), units(fit["offset"]), 0
    for sample in map(units, samples):
        code = (2 * (sample - offset) + scale) // (2 * scale)
        assert 0 <= code < 2 ** fit["width"], (fit, sample)
        worst = max(worst, abs(sample - (offset + code * scale)))
    assert worst == units(fit["worst_error"]) and 2 * worst < scale, fit
    assert fit["optimal"] == (fit["error_lower_bound"] == fit["worst_error"]), fit


def noisy_volts(count):
    return [repr(rng.gauss(3.7, 0.2)) for _ in range(count)]


def largest_history(team):
    samples = [f"{rng.randrange(1 - 10**15, 10**15)}.{rng.randrange(10**21):021}" for _ in range(10**6)]
    assert team.upload("long", samples) == 201
    assert team.upload("long", ["1"]) == 409
    team.ask("long", 32)
    check(team.wait_for("long", 32), samples)
    assert team.call("DELETE", "/fields/long")[0] == 204


def longest_converter_log(team):
    samples = [repr(rng.randrange(2**24) * 3.3 / (2**24 - 1)) for _ in range(10**6)]
    assert team.upload("converter", samples) == 201
    team.ask("converter", 24)
    fit = team.wait_for("converter", 24)
    check(fit, samples)
    assert fit["optimal"] and Decimal(fit["worst_error"]) < Decimal("1e-14"), fit
    assert team.call("DELETE", "/fields/converter")[0] == 204


def nearest_sample(reading):
    return Decimal(reading).quantize(Decimal("1e-21"), ROUND_HALF_EVEN)


def upload_and_compare(team, field, readings):
    samples = [nearest_sample(reading) for reading in readings]
    status, reply = team.send(field, readings)
    assert status == 201 and reply["samples"] == len(readings), reply
    assert reply["rounded"] == sum(Decimal(text) != it for text, it in zip(readings, samples)), reply
    assert (Decimal(reply["min"]), Decimal(reply["max"])) == (min(samples), max(samples)), reply
    return samples


def longest_gyro_log(team):
    upload_and_compare(team, "gyro", [f"{rng.gauss(0, 0.05):.18e}" for _ in range(10**6)])
    assert team.call("DELETE", "/fields/gyro")[0] == 204


def fit_of_rounded_readings(team):
    readings = [repr(rng.gauss(0, 1e-6)) for _ in range(1000)]
    samples = upload_and_compare(team, "drift", readings)
    team.ask("drift", 8)
    check(team.wait_for("drift", 8), samples)


def longest_reading(team):
    zeros = "0" * (47 << 20)
    status, reply = team.send("digits", [f"2.5{zeros}1e-21"])
    assert status == 201 and reply["rounded"] == 1 and Decimal(reply["max"]) == Decimal("3e-21"), reply


def upload_during_search(team):
    samples = noisy_volts(1000)
    assert team.upload("late", samples) == 201
    team.ask("late", 15)
    time.sleep(0.2)
    assert team.upload("late", ["-1000"]) == 201
    check(team.wait_for("late", 15), samples + ["-1000"])


def backlog_beside_one_fit(busy, quiet):
    samples = noisy_volts(1000)
    for number in range(100):
        assert busy.upload(f"f{number}", samples) == 201
    assert quiet.upload("one", samples) == 201
    for number in range(100):
        busy.ask(f"f{number}", 15)

    done_before = busy.count_done()
    quiet.ask("one", 4)
    check(quiet.wait_for("one", 4), samples)
    assert done_before < 50 and busy.count_done() - done_before <= 3, "a backlog blocked another team"
    return samples


def backlogs_on_several_workers(quiet, samples):
    others = [Team("cyd"), Team("dee")]
    for team in others:
        assert team.upload("f", samples) == 201
    for width in range(32, 16, -1):
        for team in others:
            team.ask("f", width)

    quiet.ask("one", 5)
    check(quiet.wait_for("one", 5), samples)
    assert all(team.count_done() < 8 for team in others), "backlogs blocked another team"


server = start(workers=1)  # The order of searches is then the same on any machine.
try:
    busy, quiet = Team("ann"), Team("bob")
    largest_history(quiet)
    longest_converter_log(quiet)
    longest_gyro_log(quiet)
    fit_of_rounded_readings(quiet)
    longest_reading(quiet)
    upload_during_search(quiet)
    samples = backlog_beside_one_fit(busy, quiet)

    # The backlog goes on after a crash.
    server.kill()
    server.wait()
    server = start(workers=3)
    field = f"f{busy.count_done() + 1}"
    check(busy.wait_for(field, 15), samples)

    backlogs_on_several_workers(quiet, samples)

    # A search doesn't hold up a shutdown.
    server.terminate()
    assert server.wait(timeout=10) == 0
finally:
    server.kill()
