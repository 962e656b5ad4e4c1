#!/usr/bin/env python3
"""Runs the built program on oversubscribed rows of ten joined stalls, with some wide vendors."""
import random

from program import placements, run, write_market


def reaches_limit(stall_count, seed):
    """Also checks the layout. With an odd seed, some vendors need power and some products compete."""
    rng = random.Random(seed)
    is_hard = seed % 2 == 1
    stalls, vendors = range(stall_count), range(stall_count * 5 // 4)
    has_power = [int(is_hard and s % 10 < 3) for s in stalls]
    needs_power = [int(is_hard and rng.random() < 0.25) for _ in vendors]
    size = [2 if v % 5 == 0 else 1 for v in vendors]
    sells = [rng.randrange(20) for _ in vendors]
    family = [product // 2 if is_hard else product for product in sells]

    write_market(
        [f"S{s},3,{has_power[s]},,," + (f"S{s - 1}" if s % 10 else "") for s in stalls],
        [
            f"V{v},p{sells[v]},{3 * size[v]},{needs_power[v]},,{rng.randrange(30)},"
            + ";".join(f"S{s}" for s in rng.sample(stalls, rng.randrange(4)))
            for v in vendors
        ],
        [f"p{p},p{p + 1}" for p in range(0, 20, 2) if is_hard],
    )

    report = run(timeout=20)
    vendor_at = dict(placements(report))

    def is_open(pitch, vendor):
        row = pitch[0] // 10
        beside = [vendor_at[s] for s in (pitch[0] - 1, pitch[-1] + 1) if s // 10 == row and s in vendor_at]
        return (
            all(s // 10 == row and vendor_at.get(s, vendor) == vendor for s in pitch)
            and max(has_power[s] for s in pitch) >= needs_power[vendor]
            and all(family[other] != family[vendor] for other in beside)
        )

    for v in vendors:
        given = [s for s in stalls if vendor_at.get(s) == v]
        usable = [p for p in (list(range(s, s + size[v])) for s in stalls) if is_open(p, v)]
        if given:
            assert given in usable, f"V{v}'s pitch breaks a rule"
        else:
            assert not usable, f"V{v} waits while a pitch is empty"

    return "its limit" in report


assert sum(reaches_limit(40, seed) for seed in range(60)) <= 3, "the limit is reached too often"
for seed in range(6):
    reaches_limit(100, seed)
