#!/usr/bin/env python3
"""Checks shortened sheets from the built server, in Python's own exact arithmetic."""
import random
from decimal import ROUND_HALF_EVEN, Context, Decimal
from itertools import count

from client import Team, holds_margin, start, units

rng = random.Random(3)


def plain(number):
    return f"{number.normalize():f}"


def expected_row(full, digits, samples):
    values = [min(samples), max(samples)]
    values += [Decimal(full[end]) for end in ("range_min", "range_max") if full[end]]
    for kept in count(digits):
        rounding = Context(prec=kept, rounding=ROUND_HALF_EVEN)
        scale, offset = (rounding.create_decimal(full[name]) for name in ("scale", "offset"))
        if holds_margin(units(scale), units(offset), int(full["width"]), [units(value) for value in values]):
            break

    worst = max(abs((sample - offset).remainder_near(scale)) for sample in samples)
    optimal = str(worst == Decimal(full["error_lower_bound"])).lower()
    return dict(full, scale=plain(scale), offset=plain(offset), worst_error=plain(worst), optimal=optimal)


def compare(team, histories, digits):
    expected = [expected_row(row, digits, histories[row["field"]]) for row in team.sheet()]
    rows = team.sheet(f"?digits={digits}")
    assert len(rows) == len(expected)
    for row, wanted in zip(rows, expected):
        assert row == wanted, (digits, row, wanted)


def add_field(team, name, samples, ends, widths):
    assert team.upload(name, samples) == 201
    if ends:
        team.set_range(name, *ends)
    for width in widths:
        team.ask(name, width)
    for width in widths:
        team.wait_for(name, width)
    return [Decimal(sample) for sample in samples]


def fields_of_every_size(team):
    histories = {}
    for number in range(40):
        power, middle = rng.randrange(-12, 12), rng.choice([0, 3, -70])
        samples = [f"{rng.gauss(middle, 1):.6f}e{power}" for _ in range(rng.randrange(1, 60))]
        ends = rng.choice([None, (f"{middle - 5}e{power}", f"{middle + 6}e{power}")])
        histories[f"f{number}"] = add_field(team, f"f{number}", samples, ends, rng.sample(range(1, 11), 2))
    for digits in range(1, 18):
        compare(team, histories, digits)


def longest_history(team):
    step = Decimal("456661.287307739257812345671")
    samples = [f"{(rng.randrange(2**32) - 2**31) * step:f}" for _ in range(10**6)]
    histories = {"long": add_field(team, "long", samples, None, [32])}
    for digits in (1, 17):
        compare(team, histories, digits)


server = start(workers=1)
try:
    fields_of_every_size(Team("ann"))
    longest_history(Team("bob"))
finally:
    server.kill()
