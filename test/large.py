#!/usr/bin/env python3
"""Runs the built program on large, crowded markets, and checks what it prints against the files."""
import itertools
import random
import re
from concurrent.futures import ThreadPoolExecutor

from program import placements, run, write_market

ROW_LENGTH = 20


def check(stall_count, vendor_count, product_count, seed=1):
    rng = random.Random(seed)

    def flag(chance):
        return int(rng.random() < chance)

    # Each is (frontage, power, water). The powered stalls are together, at one end of each row.
    has = [(rng.choice([3, 3, 4, 6]), int(s % ROW_LENGTH < 6), flag(0.3)) for s in range(stall_count)]
    needs = [(rng.choice([2, 3, 3, 4, 6]), flag(0.3), flag(0.15)) for _ in range(vendor_count)]
    sells = [int(product_count * rng.random() ** 2) for _ in needs]
    prefers = [rng.sample(range(stall_count), rng.randrange(4)) for _ in needs]
    seniority = [rng.randrange(30) for _ in needs]

    def row(*cells):
        return ",".join(map(str, cells))

    write_market(
        [row(f"S{s}", *has[s], f"S{s - 1}" if s % ROW_LENGTH else "") for s in range(stall_count)],
        [
            row(f"V{v}", f"p{sells[v]}", *needs[v], seniority[v], ";".join(f"S{s}" for s in prefers[v]))
            for v in range(vendor_count)
        ],
        [f"p{p},p{p + 1}" for p in range(0, product_count, 2)],
        last_stall_columns="neighbors",
    )

    with ThreadPoolExecutor() as pool:
        other_run = pool.submit(run)
        report = run()
        assert report == other_run.result(), "two runs differ"

    assignment, missed, waiting = report.split("\n\n")
    placed = placements(assignment)
    vendor_at = dict(placed)
    assert len(vendor_at) == len(placed), "a stall is shared"

    def allows(stall, vendor):
        beside = [s for s in (stall - 1, stall + 1) if s // ROW_LENGTH == stall // ROW_LENGTH]
        return all(a >= b for a, b in zip(has[stall], needs[vendor])) and all(
            sells[vendor_at[s]] // 2 != sells[vendor] // 2 for s in beside if s in vendor_at
        )

    assert all(allows(s, v) for s, v in placed), "a placement breaks a rule"

    waiters = [int(v) for v in re.findall(r"^\d+\. V(\d+)\n  \w", waiting, re.M)]
    assert sorted(waiters + [v for _, v in placed]) == list(range(vendor_count)), "a vendor is lost"
    empty = [s for s in range(stall_count) if s not in vendor_at]
    assert not any(allows(s, v) for s in empty for v in waiters), "a usable stall is empty"

    # A junior who needs power, or who outranks a placed vendor who does, may have a guarantee.
    def rank(vendor):
        return -seniority[vendor], vendor

    def could_take(stall, vendor):
        return allows(stall, vendor) and (stall in empty or rank(vendor_at[stall]) > rank(vendor))

    last_powered = max(rank(v) for _, v in placed if needs[v][1])
    unguarded = empty + [s for s, v in placed if rank(v) > last_powered]
    for v in waiters:
        stalls = range(stall_count) if needs[v][1] else unguarded
        assert not any(could_take(s, v) for s in stalls), f"V{v} waits for a junior"
    for given, v in placed:
        better = itertools.takewhile(lambda s: s != given, prefers[v])
        assert not any(s in unguarded and could_take(s, v) for s in better), f"V{v} lost a choice"

    explained = {int(v) for v in re.findall(r"^V(\d+) has .*\n  Choice 1: \w", missed, re.M)}
    assert explained == {v for s, v in placed if prefers[v] and prefers[v][0] != s}


check(100, 120, 6)
check(100, 120, 6, seed=3)
check(100, 120, 6, seed=10)
check(200, 250, 30)
check(500, 500, 200)
