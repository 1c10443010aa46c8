"""What the scripts share: starting the built server, calling it, and checking a fit."""
import csv
import json
import os
import subprocess
import time
import urllib.error
import urllib.request
from decimal import Decimal, getcontext

getcontext().prec = 60


def start(workers):
    env = dict(os.environ, STET_CORES=str(workers + 1))
    server = subprocess.Popen([env["PROGRAM"]], env=env, stdout=subprocess.PIPE)
    assert server.stdout.readline(), "the server didn't start"
    return server


class Team:
    def __init__(self, name, exists=False):
        self.token, self.path = None, ""
        login = {"name": name, "password": "a long password"}
        self.token = self.post("/login" if exists else "/join", login)[1]["token"]
        team = self.call("GET", "/teams")[1]["teams"][0] if exists else self.post("/teams", {"name": name})[1]
        self.path = "/teams/" + team["id"]

    def call(self, method, path, body=None, content_type="application/json"):
        request = urllib.request.Request(os.environ["URL"] + self.path + path, body, method=method)
        request.add_header("content-type", content_type)
        if self.token:
            request.add_header("authorization", "Bearer " + self.token)
        try:
            reply = urllib.request.urlopen(request, timeout=60)
        except urllib.error.HTTPError as refusal:
            reply = refusal
        if reply.headers.get_content_type() == "text/csv":
            return reply.status, list(csv.DictReader(reply.read().decode().splitlines()))
        return reply.status, json.loads(reply.read() or "null")

    def post(self, path, value):
        return self.call("POST", path, json.dumps(value).encode())

    def send(self, field, samples):
        head = '--cut\r\ncontent-disposition: form-data; name="samples"; filename="log"\r\n\r\n'
        body = (head + "\r\n".join(samples) + "\r\n--cut--\r\n").encode()
        form = "multipart/form-data; boundary=cut"
        return self.call("POST", f"/fields/{field}/samples", body, form)

    def upload(self, field, samples):
        return self.send(field, samples)[0]

    def set_range(self, field, low, high):
        body = json.dumps({"min": low, "max": high}).encode()
        status, reply = self.call("PUT", f"/fields/{field}/range", body)
        assert status == 200, reply
        return reply

    def ask(self, field, width):
        assert self.post(f"/fields/{field}/fits", {"width": width})[0] == 202

    def wait_for(self, field, width):
        deadline = time.monotonic() + 180
        while (fit := self.call("GET", f"/fields/{field}/fits/{width}")[1])["status"] != "done":
            assert time.monotonic() < deadline, f"{field} got no fit"
            time.sleep(0.05)
        return fit

    def sheet(self, query=""):
        status, rows = self.call("GET", "/fits.csv" + query)
        assert status == 200, (status, rows)
        return rows

    def count_done(self):
        fields = self.call("GET", "/fields")[1]["fields"]
        return sum(fit["status"] == "done" for field in fields for fit in field["fits"])


def units(number):
    return int(Decimal(number).scaleb(21))


def holds_margin(scale, offset, width, values):
    """Whether the values, and the margin beyond them, are short of a tie at each end. All are in units."""
    low, high = min(values), max(values)
    margin = min(max(abs(low), abs(high)) // 10**6, (high - low) // (4 * 2**width))
    return -scale < 2 * (low - margin - offset) and 2 * (high + margin - offset) < (2 * 2**width - 1) * scale


def check(fit, samples, ends=()):
    scale, offset, worst = units(fit["scale"]), units(fit["offset"]), 0
    for sample in map(units, samples):
        code = (2 * (sample - offset) + scale) // (2 * scale)
        assert 0 <= code < 2 ** fit["width"], (fit, sample)
        worst = max(worst, abs(sample - (offset + code * scale)))
    assert holds_margin(scale, offset, fit["width"], [units(value) for value in [*samples, *ends]]), fit
    assert worst == units(fit["worst_error"]) and 2 * worst < scale, fit
    assert fit["optimal"] == (fit["error_lower_bound"] == fit["worst_error"]), fit
