#!/usr/bin/env python3
"""Checks that one wide vendor doesn't make an easy market of 500 joined stalls slow."""
import random
import re

from program import places_and_choices, run, write_market


def settle(stalls, vendors, competing, timeout):
    write_market(stalls, vendors, competing)
    report = run(timeout)
    assert "its limit" not in report, "a search gave up"
    return report


def waiting_list(report):
    return re.findall(r"^\d+\. (\w+)$", report, re.M)


def left_of(stall):
    return f"S{stall - 1}" if stall % 10 else ""


PAIRS = [f"p{a},p{b}" for a in range(100) for b in range(a) if a // 10 == b // 10]

report = settle(
    [f"S{s},3,,,,{left_of(s)}" for s in range(500)],
    ["Rugs,rugs,6,,,9,S0"] + [f"V{v},p{v % 100},3,,,1," for v in range(700)],
    PAIRS,
    timeout=10,
)
assert re.findall(r"^(S\d+) +Rugs", report, re.M) == ["S0", "S1"]
assert waiting_list(report) == [f"V{v}" for v in range(498, 700)]


def check_against_one_stall(seed):
    """Rugs gets the start of a row. With those stalls written as one, nobody is wide, and that
    market has to give everyone the same place and choice."""
    rng = random.Random(seed)
    first = 10 * rng.randrange(50)
    pitch = range(first, first + rng.choice([2, 3]))
    others = [s for s in range(500) if s not in pitch]
    kind = ["no preference", "power", "choices", "one product"][seed % 4]

    def vendors(rugs_prefers):
        return [f"Rugs,rugs,{3 * len(pitch)},,,9,{rugs_prefers}"] + rest

    def stall(s, frontage, neighbors, joins):
        return f"S{s},{frontage},{int(s % 10 >= 7)},,{neighbors},{joins}"

    rest = [
        f"V{v},p{0 if kind == 'one product' else rng.randrange(100)},3,"
        + f"{int(kind == 'power' and rng.random() < 0.3)},,1,"
        + (f"S{rng.choice(others)}" if kind == "choices" else "")
        for v in range(290 if kind == "one product" else 700)
    ]
    competing = PAIRS if seed < 4 else [",".join(f"p{p + i}" for i in range(10)) for p in range(0, 100, 10)]

    joined = [stall(s, 3, "", left_of(s)) for s in range(500)]
    merged = [stall(first, 3 * len(pitch), "", "")] + [
        stall(s, 3, f"S{first}" if s == pitch.stop else left_of(s), "") for s in others
    ]
    wide = settle(joined, vendors("" if kind == "no preference" else f"S{first}"), competing, timeout=20)
    narrow = settle(merged, vendors(f"S{first}"), competing, timeout=None)
    assert waiting_list(wide) == waiting_list(narrow) != [], f"seed {seed}"
    assert places_and_choices(wide) == places_and_choices(narrow), f"seed {seed}"


for seed in range(8):
    check_against_one_stall(seed)
